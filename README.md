# First Look at a Verse

A verse studio's portal. A writer adds a greeting card verse and lines up publishers for it. Each has it alone for a set number of days, and can buy it, pass or extend once. The app works out whose turn it is from those dates and decisions, and mails each publisher when their turn begins. A writer can also save line-ups and send up to 50 verses at once, an editor can pass on up to 50 at once, and verses that move together make one mail. A writer can change the price of a verse that's out. The publisher who has it keeps their price, and the new one starts when their turn ends. [NOTES.md](NOTES.md) has the rules, and the choices that the brief left open.

## Starting it
    ADMIN_EMAIL=you@example.com ADMIN_PASSWORD=a-long-password stet run --watch

That needs Node 22.15 or later. Open http://127.0.0.1:8081, and sign in as that admin. Add a publisher under Publishers, and invite a writer and one of its editors under People. `stet run` prints each mail, with its link, instead of sending it.

Anyone can also join by themselves, and then sees nothing until an admin gives them a role. Any admin can demote or disable another.

## What's proved
`stet prove` shows these for every input. The proofs take the server's clock, Stet's store, and who is signed in with which role on trust, and say nothing of a call that panics. They're all about the server, and the page is only tested. So below, what someone "saw" or "confirmed" is what their page sent back.

- **One publisher at a time.** One function gives out a saved verse's words. It gives them to the verse's writer, to admins, and to the editors of the one publisher whose turn it is or who bought it. That no other route hands a publisher a copy of them is only tested.
- **An editor is sent just their own verses.** The desk has each verse whose turn is their publisher's, once, with its words, price and deadline, and no other. The purchases have each that it bought, once, with its words, price and date, and no other. The names on them and their order are only tested.
- **No early or late purchase.** No mutation or job can sell a verse except to the publisher whose turn it is, by one of its editors, before its deadline. No sale or pass is dated before its turn began, even if the clock is set back. A sold verse is never changed or deleted.
- **A decision that's made in turn is taken.** Buying, passing and a first extension succeed just when the editor saw the offer as it stands. They change no other verse. An editor who may not read the verse gets one refusal from all three, whatever has become of it. An offer from one of a publisher's turns is refused in a later one.
- **A pass starts the next full turn at once.** Only its publisher can cut a turn short or extend it, and they can extend it once.
- **Turns follow from the dates.** However long nobody looks, whole turns are counted from the last deadline, in the line-up's order. If nobody acts, a verse comes back at just the time that was forecast for it. The latest date, with extensions, is only tested.
- **The record is true.** It gains each turn that runs out or is passed on, with its publisher, its dates, whether it was extended and how it ended. It gains nothing else, and is never rewritten, though it goes with a verse that its writer deletes. No turn starts before the last one ended, even if the clock is set back.
- **Only its writer changes a verse's words, terms or line-up,** and the words and terms don't change during a publisher's turn.
- **Only its writer sets a new price,** and that succeeds just while the verse is out. It changes nothing else about the verse, moves no turn and changes no other verse. That nobody is mailed, and that a price out of range is refused, are only tested.
- **The last price counts.** However a turn ends without a sale, the verse goes on, or comes back, at the last price that was set. The list and the verse's screen are sent that price at once. If the writer changes the line-up meanwhile, rearranging it is proved to keep the new price, but no proof or test checks that the price is then saved with it.
- **A buyer pays the price that they saw,** whatever the writer has set since, and that's the price in their purchases. The price in a writer's sales and mail is only tested.
- **A publisher is in a line-up at most once,** counting the one who has the verse. Adding puts them last, dropping takes out just them, and moving puts them where they were asked for, while the rest keep their order. That a writer's request makes the right one of those three changes is only tested. A verse is sent out to just the line-up that its writer saw.
- **A writer can't send out a copy** while another verse of theirs with the same words is out or sold. That nothing else is refused as a copy, even if another writer has the same words, is proved for a verse that's sent alone, and only tested for a batch. Which words count as the same, which title the refusal names, and that a verse which is no copy does go out, are only tested too.
- **A batch is sent as it was confirmed.** If it's accepted, it has 1 to 50 verses, each of which is the writer's own, was with them, and has the words and terms that they confirmed. Each begins a full turn, and goes to just the publishers that they confirmed, in order. Those are their saved line-up's, without any who are paused or have had a turn with it. None is a copy of one that's out, sold or in the batch, and no other verse changes. That a batch with no fault is accepted is only tested.
- **Passing on several is passing on each.** It succeeds just when there are 1 to 50 different offers, each of which could be passed on by itself. Each turn is then recorded with the note, the next begins at once and in full, and no other verse changes. Verses that are sent or passed on together are held to the same rules as one that's alone. That a refusal saves none of them is left to Stet's store.
- **Only its owner changes a saved line-up,** lists it or sends a batch with it, and saving or deleting one changes no verse. That their list misses none, and that no other route shows one, are only tested.
- **A writer's list has all their verses and nobody else's,** and an admin's has everyone's. The list and a verse's own screen are sent the forecast of when it runs out of buyers, and no editor can open either. The rest of what they say is only tested.
- **No mail about verses is written to someone who can't sign in,** because they're disabled or haven't accepted their invitation. That's proved of the function that writes each such mail as it's sent. That the sender goes by it, and that accepting brings no mail that was missed, are only tested.
- **Only admins change publishers, or say who speaks for one,** and no publisher is removed.

These proofs say nothing of what an earlier release saved, such as a sale that it dated before its turn, or a verse whose turns already overlap. But a new release won't start on a line-up that has a publisher twice.

## What's only tested
`stet test --thorough --scripts` covers the rest:
- All of the page, including each figure and date that it shows, that an open screen drops a verse which its reader may no longer see and a form which they can no longer save, and that an offline desk hides its verses.
- That a dialog can't be closed or changed while it waits for the server. The compiler does check that each of Stet's dialogs, apart from a receipt and the yes-or-no questions, is drawn by the one view that locks it.
- That every card keeps a verse's indents and runs of spaces, which is measured in Chromium, and that "Copy the words" gives just what was saved.
- That no other route, and no detail of the desk, tells a publisher about a line-up, a new price that's waiting or the rest of a batch, or about a verse after their turn.
- The rules for a saved line-up's name, and a preview's dates and reasons.
- That verses which move together make one mail, and that an editor's mail has the count, deadline and choices that are true when it's sent.
- Colleagues who decide at once, lost replies, crashes, and that a turn whose end has been saved stays over if the clock is set back.
- Which publishers have no editor who can sign in.
- That each mail goes only to someone who may still see its verse. The two functions that say who may are proved, but not that the sender asks them. A letter that the first release left waiting doesn't say which turn it's about, so it goes as it was written, if its reader can sign in.
- That case, spacing, invisible characters and punctuation don't count when verses are compared, and that the rest does. The tests try every character in Unicode, one at a time, and each letter against its capital and its small letter. They miss some flags, which are compared wrongly ([REVIEWS.md](REVIEWS.md)).
- The rest of mail, accounts and paused publishers.
- That only an admin sets someone else's name. This is also checked on every change.

A copy that's reworded, or is another writer's, counts as a different verse. So it can be with a second publisher at once, and be sold too. A verse's words can't settle its language, so I, i, İ and ı are all one letter when verses are compared. Words that differ only in that dot, such as the Turkish "kır" and "kir", count as the same. Other accents still count.

The server can't take back what an editor has already read. An open desk drops a verse at its deadline, even offline, and later only by as long as the server's last answer took to arrive. After a colleague's pass, it drops it within seconds, or two minutes if it's offline.

## Finding your way
- src/journey.stet and src/decisions.stet work out the turns. Start there.
- src/state.stet has the saved data, src/verse_rules.stet what every change to a verse must keep to, and src/access.stet who may see what. The other files in src/ are mostly the queries and mutations that the screens call.
- src/batches.stet previews and sends a batch, and src/outbox.stet decides which letters go as one mail.
- site/src/ is the page, which starts in app.stet.
- After changing a saved type, run `stet accept` and commit saved/.

The page uses Stet's own tables, sortable list, dialogs, menus, toasts and tooltips. It leaves three parts that might have fitted. The table's own selection can't leave out a row or stop at 50, so the list has the same ticks as the desk. `MultiSelect` can't put its choices in order or show their dates, so a line-up is a sortable list. `relative_time` would call 13 days "1 week", by the device's clock, so deadlines are counted down in days and hours by the server's.

## Putting it online
Stet's pages are experimental.

For a hosting service, run `stet release --verify --target x86_64-linux-gnu` and then `stet deploy docker`, which adds a Dockerfile and out/backup. Ship everything in out/, and give it these settings. `stet doc DEPLOY BACKUPS` has the rest.
- HOST=0.0.0.0 serves other machines, and PORT is 8080 by default. HOSTS lists the names that people call it by, separated by commas, such as notes.example.com or a router's nas.lan or nas.fritz.box. The server refuses any other, apart from an address or a local name such as localhost.
- STET_BEHIND_PROXY=https says that a proxy in front of it handles TLS. With no proxy, as on a local network, set it to `none`. Passwords and cookies then travel unencrypted.
- DATA is the folder that it saves in, which has to be on a disk that lasts. After the first start, set DATA_THERE=1, so that it won't start empty if that disk is missing. Back it up with `out/backup --from FOLDER --to NEW_FOLDER`, and never with cp.
- ADMIN_EMAIL and ADMIN_PASSWORD add an admin. Use an address that's yours, since its mail can reset the password. If no admin can sign in, a new address adds another.
- SMTP is the mail relay's HOST:PORT, and SMTP_LOGIN is user:password@HOST if it needs a login. MAIL_FROM is the sender's address, and SITE_URL is where a mail's links lead. Without these, nobody can join or be invited.
