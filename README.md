# First Look at a Verse

This is a web app for a studio that sells greeting card verses. It shows each verse to one publisher at a time, and passes it along when their time runs out.

A writer adds a verse, sets its price and lines up publishers for it. Each publisher has it alone for a set number of days, which is called their turn. One of their editors can buy it, pass on it or extend the turn once. The app works out whose turn it is from those dates and decisions, and mails the editors when theirs begins. It records a sale, but takes no payment.

A writer can also save a line-up and send up to 50 verses with it at once, or change the price of a verse that's out. An editor can pass on up to 50 at once. [NOTES.md](NOTES.md) has the rules in full.

## Selling a first verse
You need Stet, and Node 22.15 or later. Start the app from this folder:

    ADMIN_EMAIL=you@example.com ADMIN_PASSWORD=a-long-password stet run

It saves everything in the folder data/, which it creates, and the studio is empty at first. It prints each mail in the terminal instead of sending it.

1. Open http://127.0.0.1:8080, and sign in as you@example.com with the password a-long-password. You're the studio's admin.
2. Under **Publishers**, press **Add a publisher**, enter the name Alder and press **Save**. Add Birch in the same way.
3. Under **People**, press **Invite someone**, fill in the form and press **Invite**, once for each of these people. The terminal prints a link for each of them.

   | Their name | Their email | Their role | Their publisher |
   |-|-|-|-|
   | Ann | ann@example.com | Writer | |
   | Al | al@example.com | Editor at a publisher | Alder |
   | Bea | bea@example.com | Editor at a publisher | Birch |

4. Open Ann's link, choose a password and press **Set password**. Press **Sign in with it**, which signs you out, and sign in as ann@example.com.
5. Press **New verse**. Enter the title Cake, the verse "One more candle, one more wish" and the price 150, and press **Save and line up publishers**.
6. Press **Alder** and then **Birch** to line them up. Press **Send to Alder**, and then **Send it out**. The screen says "With Alder now".
7. Open Al's link, and set a password and sign in as you did for Ann. Cake is on his desk. Press **Pass**, and then **Pass on it**.
8. Do the same with Bea's link. Cake is now on her desk. Press **Buy for $150.00**, and then **Buy it**. It's listed under **Purchases**.
9. Choose **Sign out** from the menu at the top right, and sign in as Ann. Her **Sales** has Cake, sold to Birch for $150.00.

People can also join by themselves, and then see nothing until an admin gives them a role. Any admin can demote or disable another.

## What's proved
`stet prove` shows that each of these holds for every input. The proofs are all about the server, so what someone "saw" or "confirmed" is what their page sent back. They trust the server's clock, Stet's store, and who is signed in with which role. They say nothing of a call that panics, or of what an earlier release saved.

### Who sees a verse
- One function gives out a saved verse's words. It gives them just to the verse's writer, to admins, and to the editors of the one publisher whose turn it is or who bought it.
- An editor's desk is sent each verse whose turn is their publisher's, once, with its words, price and deadline, and no other verse. Their purchases have each verse that it bought, once, with its words, price and date, and no other.
- A writer's list has all their verses and nobody else's, and an admin's has everyone's. The list and a verse's own screen are sent the forecast of when it runs out of buyers, and no editor can open either.
- The function that writes each mail about verses writes none for someone who is disabled, or who hasn't accepted their invitation. The two functions that say who may be mailed about a verse allow just its writer, while they're a writer or an admin, and the editors whose turn it is.

### Turns and decisions
- A verse can only be sold to the publisher whose turn it is, by one of its editors, before its deadline. No sale or pass is dated before its turn began, even if the clock is set back. A sold verse is never changed or deleted.
- Buying, passing and a first extension succeed just when the editor saw the offer as it stands, and they change no other verse. An offer from one of a publisher's turns is refused in a later one. An editor who may not read the verse gets one refusal from all three, whatever has become of it.
- A pass starts the next full turn at once. Only its publisher can cut a turn short or extend it, and they can extend it once.
- However long nobody looks, whole turns are counted from the last deadline, in the line-up's order. If nobody acts, a verse comes back at just the time that was forecast for it.
- A verse's record gains each turn that runs out or is passed on, with its publisher, its dates, whether it was extended and how it ended. It gains nothing else and is never rewritten, though it goes with a verse that its writer deletes. No turn starts before the last one ended, even if the clock is set back.

### Words and prices
- Only its writer changes a verse's words, terms or line-up, and the words and terms don't change during a publisher's turn.
- Only its writer sets a new price, and that succeeds just while the verse is out. It changes nothing else about the verse, moves no turn and changes no other verse.
- However a turn ends without a sale, the verse goes on, or comes back, at any new price that's saved with it. The list and the verse's screen are sent that price at once.
- A buyer pays the price that they saw, whatever the writer has set since, and that's the price in their purchases.

### Line-ups, copies and batches
- A publisher is in a line-up at most once, counting the one who has the verse. The function that adds one puts them last, the one that drops takes out just them, and the one that moves puts them where they were asked for, while the rest keep their order and any new price stays. A verse is sent out to just the line-up that its writer saw.
- A writer can't send out a verse while another of theirs is out or sold whose words the app finds to be the same. For a verse that's sent alone, nothing else is refused as a copy, even if another writer has the same words.
- A batch that's accepted has 1 to 50 verses, each of which is the writer's own, was with them, and has the words and terms that they confirmed. Each begins a full turn, and goes to just the publishers that they confirmed, in order. Those are their saved line-up's, without any who are paused or have had a turn with it. None is a copy of one that's out, sold or in the batch, and no other verse changes.
- Passing on several succeeds just when there are 1 to 50 different offers, each of which could be passed on by itself. Each turn is then recorded with the note, the next begins at once and in full, and no other verse changes. Verses that are sent or passed on together are held to the same rules as one that's alone.
- Only its owner changes a saved line-up, lists it or sends a batch with it. Saving or deleting one changes no verse.
- Only admins change publishers or say who speaks for one, and no publisher is removed.

## What's only tested
Nothing in this section is proved. `stet test --thorough --scripts` tries it on examples.

- **The page.** Tests read back its figures and dates, and follow the steps under "Selling a first verse". They check that an open screen drops a verse which its reader may no longer see and a form which they can no longer save, and that an offline desk hides its verses. They check that every card keeps a verse's spacing, as measured in Chromium, and that "Copy the words" gives just what was saved.
- **Dialogs.** Tests check that a dialog can't be closed or changed while it waits for the server. The compiler checks that each of Stet's dialogs, apart from a receipt and the yes-or-no questions, is drawn by the one view that locks it.
- **Secrets.** Tests check that no other route hands a publisher a verse's words, or shows someone else's saved line-up. They check that nothing tells a publisher about a line-up, a new price that's waiting or the rest of a batch, or about a verse after their turn.
- **The rest of each list.** Tests check the names and the order on a desk and in purchases, the rest of a writer's list, and the latest date that extensions allow. They check that a writer's list of saved line-ups misses none, and which publishers have no editor who can sign in.
- **Prices.** Tests check that a price out of range is refused, and that a new one mails nobody and is still saved after the line-up changes. They check the price in a writer's sales and mail.
- **Line-ups and batches.** Tests check that a writer's request adds, drops or moves the right publisher, and that a batch with no fault is accepted. They check the rules for a saved line-up's name, and a preview's dates and reasons. That a refused batch saves nothing rests on Stet's store.
- **Copies.** Tests check which words count as the same, with every character in Unicode and with each letter against its capital and its small letter. They check which title a refusal names, and that a verse which is no copy does go out, alone or in a batch.
- **Mail.** Tests check that the sender goes by the functions that are proved, so that each mail goes only to someone who may still see its verse, and that accepting an invitation brings no mail that was missed. They check that verses which move together make one mail, and that an editor's mail has the count, deadline and choices that are true when it's sent. They also read letters in the form that earlier releases saved.
- **Races and failures.** Tests have colleagues decide at once, lose replies and crash the server. They check that a turn whose end has been saved stays over if the clock is set back.
- **Accounts.** Tests cover joining, invitations, roles and paused publishers. That only an admin sets someone else's name is tested, and is also checked on every change.

## Known limits
- A copy that's reworded, or is another writer's, counts as a different verse. So it can be with a second publisher at once, and be sold too.
- Verses that differ only in a British nation's flag are refused as copies. So are those that differ only in the dot on an i, such as the Turkish "kır" and "kir".
- Right-to-left verses show their closing punctuation at the wrong end.
- Mail survived two days without a relay, but not four, and it's dropped while a mail setting is missing.
- Mail that has been held up can tell a writer that a verse came back when it has since sold.
- Two writers can share a name, and Sales then shows them as one. Two publishers' names can differ by just a doubled space.
- A new ADMIN_EMAIL always adds an admin, even while another can sign in.
- Search misses some text that's on the screen, such as "$150".
- A pass's note loses its line breaks, and a very long publisher's name can run off a phone's screen.
- The server can't take back what an editor has already read. An open desk drops a verse at its deadline, even offline, but can be late by as long as the server's last answer took to arrive. After a colleague's pass, it drops the verse within seconds, or within two minutes if it's offline.
- What an earlier release saved isn't corrected, such as a sale that it dated before its turn, or turns that overlap. A letter that the first release left waiting doesn't say which turn it's about, so it goes as it was written, if its reader can sign in.

## Finding your way
- Start with src/journey.stet and src/decisions.stet, which work out the turns.
- src/state.stet has the saved data, src/verse_rules.stet says what every change to a verse must keep to, and src/access.stet says who may see what. src/copies.stet finds copies.
- src/saving.stet saves a verse's journey. src/news.stet says who is told of that and in what words, src/outbox.stet gathers the letters into mails, and src/relay.stet sends them.
- The other files in src/ are mostly the queries and mutations that the screens call. The tests are beside them, and src/studio.tests has the steps that they share.
- The page is in site/src/, and starts in app.stet. `stet run --watch` serves it at http://127.0.0.1:8081, and takes each edit as you make it.
- After changing a saved type, run `stet accept` and commit saved/.

The page uses Stet's own tables, sortable list, dialogs, menus, toasts and tooltips. It leaves three parts that might have fitted. The table's own selection can't leave out a row or stop at 50, so the list has the same ticks as the desk. `MultiSelect` can't put its choices in order or show their dates, so a line-up is a sortable list. `relative_time` would call 13 days "1 week", by the device's clock, so deadlines are counted down in days and hours by the server's.

## Putting it online
Stet's pages are experimental.

For a hosting service, run `stet release --verify --target x86_64-linux-gnu` and then `stet deploy docker`, which adds a Dockerfile and out/backup. Ship everything in out/, and give it these settings. `stet doc DEPLOY BACKUPS` has the rest.
- HOST=0.0.0.0 serves other machines, and PORT is 8080 by default. HOSTS lists the names that people call it by, separated by commas, such as notes.example.com or a router's nas.lan or nas.fritz.box. The server refuses any other, apart from an address or a local name such as localhost.
- STET_BEHIND_PROXY=https says that a proxy in front of it handles TLS. With no proxy, as on a local network, set it to `none`. Passwords and cookies then travel unencrypted.
- DATA is the folder that it saves in, which has to be on a disk that lasts. After the first start, set DATA_THERE=1, so that it won't start empty if that disk is missing. Back it up with `out/backup --from FOLDER --to NEW_FOLDER`, and never with cp.
- ADMIN_EMAIL and ADMIN_PASSWORD add an admin. Use an address that's yours, since its mail can reset the password. A new address always adds another admin.
- SMTP is the mail relay's HOST:PORT, and SMTP_LOGIN is user:password@HOST if it needs a login. MAIL_FROM is the sender's address, and SITE_URL is where a mail's links lead. Without these, nobody can join or be invited.

Take a backup before you upgrade, since an earlier release may not start on what a later one has saved. A new release won't start on a line-up that has a publisher twice.
