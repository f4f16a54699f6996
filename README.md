# First Look at a Verse

A verse studio's portal. A writer adds a greeting card verse and lines up publishers for it. Each has it alone for a set number of days, and can buy it, pass or extend once. The app works out whose turn it is from those dates and decisions, and mails each publisher when their turn begins. [NOTES.md](NOTES.md) has the rules, and the choices that the brief left open.

## Starting it
    ADMIN_EMAIL=you@example.com ADMIN_PASSWORD=a-long-password stet run --watch

That needs Node 22.15 or later. Open http://127.0.0.1:8081, and sign in as that admin. Add a publisher under Publishers, and invite a writer and one of its editors under People. `stet run` prints each mail, with its link, instead of sending it.

Anyone can also join by themselves, and then sees nothing until an admin gives them a role. Any admin can demote or disable another.

## What's proved
`stet prove` shows these for every input. They take the server's clock and Stet's store on trust, and say nothing of a call that panics.

- **One publisher at a time.** One function gives out a saved verse's words. It gives them to the verse's writer, to admins, and to the editors of the one publisher whose turn it is or who bought it. That each query passes it the real caller and time, and that the words aren't copied elsewhere, is only tested.
- **No late purchase.** No mutation or job can sell a verse except to the publisher whose turn it is, by one of its editors, before its deadline. A sold verse is never changed or deleted.
- **A pass starts the next full turn at once.** Only its publisher can cut a turn short or extend it, and they can extend it once.
- **Turns follow from the dates.** However long nobody looks, whole turns are counted from the last deadline, in the line-up's order. If nobody acts, a verse comes back at just the time that was forecast for it.
- **Only its writer changes a verse's words, terms or line-up,** and the words and terms don't change while a publisher has it. Past turns are never rewritten.

The functions that buy, pass and extend are also proved to accept every decision that's made in turn, apart from a second extension. That the mutations around them do is only tested.

## What's only tested
`stet test --thorough --scripts` covers the rest:
- All of the page, including each figure and date that it shows.
- That a publisher learns nothing of a line-up, or of a verse after their turn.
- Old screens, colleagues who decide at once, lost replies, crashes, and a clock that's set back after a turn has run out.
- Mail, accounts, and the refusal to send out the same words twice.
- That only admins change publishers, or say who speaks for one. This is also checked on every change.

The server can't take back what an editor has already read. A verse leaves an open screen within seconds of its deadline, but stays on one that's offline, where it can no longer be bought.

## Finding your way
- src/journey.stet and src/decisions.stet work out the turns. Start there.
- src/state.stet has the saved data, src/verse_rules.stet what every change to a verse must keep to, and src/access.stet who may see what. The other files in src/ are mostly the queries and mutations that the screens call.
- site/src/ is the page, which starts in app.stet.
- After changing a saved type, run `stet accept` and commit saved/.

The page uses Stet's own tables, sortable list, dialogs, menus, toasts and tooltips. It leaves two parts that might have fitted. `MultiSelect` can't put its choices in order or show their dates, so a line-up is a sortable list. `relative_time` would call 13 days "1 week", by the device's clock, so deadlines are counted down in days and hours by the server's.

## Putting it online
Stet's pages are experimental.

For a hosting service, run `stet release --verify --target x86_64-linux-gnu` and then `stet deploy docker`, which adds a Dockerfile and out/backup. Ship everything in out/, and give it these settings. `stet doc DEPLOY BACKUPS` has the rest.
- HOST=0.0.0.0 serves other machines, and PORT is 8080 by default. HOSTS lists the names that people call it by, separated by commas, such as notes.example.com or a router's nas.lan or nas.fritz.box. The server refuses any other, apart from an address or a local name such as localhost.
- STET_BEHIND_PROXY=https says that a proxy in front of it handles TLS. With no proxy, as on a local network, set it to `none`. Passwords and cookies then travel unencrypted.
- DATA is the folder that it saves in, which has to be on a disk that lasts. After the first start, set DATA_THERE=1, so that it won't start empty if that disk is missing. Back it up with `out/backup --from FOLDER --to NEW_FOLDER`, and never with cp.
- ADMIN_EMAIL and ADMIN_PASSWORD add an admin. Use an address that's yours, since its mail can reset the password. If no admin can sign in, a new address adds another.
- SMTP is the mail relay's HOST:PORT, and SMTP_LOGIN is user:password@HOST if it needs a login. MAIL_FROM is the sender's address, and SITE_URL is where a mail's links lead. Without these, nobody can join or be invited.
