# Notes

## Open questions
None.

## Rules that must always hold

### Turns
1. An unsold verse is visible to at most one publisher at a time: the one whose turn it is.
2. Nobody buys a verse after their turn has ended, or before it has begun, even from an old screen. A turn is over at the very moment of its deadline. No sale or pass is dated outside its turn.
3. The next turn is a full one. It starts at once when a publisher passes, and at the deadline when a turn runs out, whether or not anyone is looking or the server is running.
4. Nobody but its publisher can cut a turn short or make it longer. They can extend it once, while it's running.
5. The record of a verse's past turns has each one just as it was, and is never rewritten while the verse is kept. No two turns overlap.

### Words, terms and prices
6. Only its writer changes a verse's words, terms, price or line-up. An admin can't.
7. A verse's words and terms don't change while a publisher has it. So a new price waits until their turn ends, and it moves no deadline and changes no line-up and no other verse.
8. A verse is sold once, at the price that was asked of its buyer. After that it's never changed or deleted.
9. A verse's spacing reaches the publisher as its writer entered it.

### Who may see and do what
| Who | Sees | Does |
|-|-|-|
| A visitor | Nothing | Signs in, or joins |
| A newcomer | Nothing | Waits for an admin to give them a role |
| A writer | Their own verses, where each one is, when it will run out of buyers, and their sales. The list of publishers, and their own saved line-ups | Adds verses, saves line-ups, lines up publishers and sends verses out, alone or in a batch. Changes the price of one that's out. Edits or deletes one that's neither out nor sold |
| A publisher's editor | The verses that are on offer to their publisher now, and those that it has bought | Buys or extends one verse at a time, and passes on one or several |
| An admin of the studio | Every verse and sale, and everyone's account | Adds publishers, invites people and gives roles. Writes verses and saves line-ups of their own |

10. No screen or mail tells a publisher who else is in a line-up, who has passed, or what became of a verse after their turn. Nor do they learn of a saved line-up, or of a verse in a batch that hasn't been offered to them.
11. Only an admin decides who the publishers are, and who speaks for each.
12. Only its owner sees, uses or changes a saved line-up. An admin can't.
13. Mail about a verse goes only to someone who can sign in, and may see the verse, when it's sent. Mail about an offer is also true when it's sent.

### Copies
14. A writer can't send out a verse while another of theirs is out or sold that differs from it only in case, spacing, invisible characters or punctuation. For this, I, i, İ and ı are all one letter. A verse with different words is never refused as a copy, and no refusal tells a writer of another writer's verse.

### Batches
15. A batch is sent, or passed on, whole or not at all, and each verse is sent to just the publishers that its preview showed, in that order.
16. Sending or passing on verses together does nothing that couldn't be done to them one at a time.

### Calling something off
17. No screen lets someone believe that they've called off something which then happens.

## Other rules that a user would notice

### Turns and line-ups
- The writer sets the length of a turn and of an extension for each verse, from 1 to 90 days. A day is 24 hours, counted from the moment that the turn began, with weekends included. An extension is added to the deadline, whenever in the turn it's asked for.
- A writer can add, remove and reorder the publishers who are still waiting, at any time before a sale. They can't take a verse back during a turn, but if they empty the rest of the line-up, it comes back when the turn ends.
- A verse that has run out of buyers stays with its writer until they send it out again. Deleting it erases the record of who has seen it.
- A publisher has a second look if the writer lines them up again, by hand. That's a new turn, with an extension of its own.
- A publisher who passes can leave a note of up to 500 characters, which the writer and admins see.
- "Runs out of buyers" is the date if everyone uses all their days and nobody extends. A verse's own screen also gives the latest that extensions could make it.
- Dates are shown in the reader's time zone, and in UTC in mail.

### When the server's clock is wrong
- If the clock is set back to before a turn began, the turn has still begun, since the last one is over for good. So its publisher can decide, and a purchase or a pass is dated at the start of their turn. A verse that's sent out again meanwhile starts its turn when the last one ended, so that publisher has it for longer, by as much as the clock is behind.
- If the clock jumps ahead by mistake, the turns that it skips are over for good, once the server has saved their end, which takes a moment. If the clock goes back within that moment, the last publisher has the verse again, though the next may have glimpsed it.

### Verses and their cards
- A writer can have any number of verses. A title has up to 80 characters, and a verse up to 1,000.
- Every card, the writer's preview too, keeps indents and runs of spaces. It leaves out blank lines before and after the verse, and spaces at the end of a line. Long lines wrap.
- If any line is indented, by a tab or any kind of space, the lines share one starting edge, and the verse sits as a block in the middle of the card. Any other verse is centered line by line.
- No screen tells a publisher how old a verse is, but its id has the time at which it was added. From that, someone could guess that others have passed, though not who.

### Prices
- A price is from $0.01 to $100,000, in US dollars.
- A writer can set a new price for one verse that's out, higher or lower, as often as they like and even from an old screen. It's refused, with the reason, for a verse that has been sold, and for a draft or one that has come back, whose price is changed by editing it.
- The publisher who has the verse keeps the price that their turn began with, through an extension too, even if the new one is lower. If they buy it, the new price is forgotten, and the sale is shown everywhere at the price that was paid.
- The writer and admins see a new price at once, on the verse's screen and in the list and its totals. The verse's screen also gives the price that its publisher keeps, if that differs.

### Copies
- Punctuation is whatever Unicode classes so, in any script. That takes in & % # @ and the emoji ‼️ ⁉️ 〰️ 〽️, so "We're" is the same as "Were", and "1.5" as "15". Letters, accents, digits, symbols and other emoji count, even #️⃣ and *️⃣, and even those that look like an apostrophe: \` ´ ʼ. Verses of nothing but punctuation are all the same verse.
- Verses are compared only as one is sent out, and their words are saved and shown as they were entered. So copies that an earlier release let out keep their turns and their sales. If there are several, the refusal of one verse names the copy that was written first, and a batch's names the one that was written last.

### Saved line-ups and batches
- A saved line-up has one or more publishers, in order and none twice, who may be paused.
- Its name has 1 to 60 characters and isn't blank. It has to differ from its owner's others by more than case, spaces at either end or how an accent was typed, as publishers' names do.
- A batch is 1 to 50 of a writer's own verses that are drafts or out of buyers. The saved line-up replaces each one's own, without the publishers who are paused or have had a turn with it. One who is both is said to have had a turn.
- A preview marks each verse that has no publisher left, or is a copy of one that's out, sold or in the batch, and can't be confirmed until there's none. Its verses, terms and publishers stay as they were first shown, until a refusal, after which the writer asks for a new one.
- A batch is refused for those faults, and if any verse is out, sold, deleted or someone else's. It's also refused if a verse's words, title, occasion, terms or publishers aren't as previewed, or the saved line-up has been deleted. Renaming that, or time passing, is no reason.
- A refusal mails nobody, and names a verse at fault if the writer still has it. A verse only loses its tick once it can't be ticked.
- When an editor passes on several offers, the one note goes with each. If any of those turns has ended, none is passed on, even if the verse has since returned to them. A colleague's extension is no reason to refuse.
- "Tick all" adds those that can be ticked on the page that's on the screen to the ticks that there are, from the top, until there are 50. Ticks add up across pages.

### Publishers and people
- A publisher is a company, and any of its editors decides for it. Publishers are never deleted, and no two share a name.
- An admin can pause a publisher. It can't then be added to a line-up, but keeps the places that it has.
- A turn runs even if its publisher has no editors. Writers are shown which have none, in the list of publishers and beside a line-up. An editor who is disabled, or hasn't accepted their invitation, doesn't count.
- Disabling a writer, or changing their role, doesn't stop the verses that they've sent out.
- A form is only shown to someone whose role can save it, and goes within seconds if they lose that role. At /verses/new, an editor or a newcomer sees "That's only for the studio's writers." instead.

### Mail
- Every editor at a publisher is mailed when its turn begins, and a writer when their verse sells or comes back. No mail has a verse's words or title.
- Mail that its reader may not have when it's sent is dropped for good. Someone who hasn't accepted their invitation when a turn begins gets no mail about it, even if they accept while that mail is held up for their colleagues.
- Verses that are sent in one batch, are passed on together or run out at the same deadline make one mail to each editor whom they reach, and one to each writer whom they come back to. That holds even if the server was down at the deadline.
- An editor's mail counts the verses that are still on offer to them when it's sent, and gives the earliest of their deadlines as those then stand. It mentions extending only if every one of them can still be extended.
- A writer's mail counts the verses that they haven't deleted, and links to their list. For a writer or an editor, a count of one makes the mail for a single verse, and none makes no mail.

### Waiting for the server
- While a dialog is waiting for the server's answer, it stays open and says that it's too late to cancel. All of its controls are disabled, and Escape, a click outside and the browser's Back do nothing. Cancel on an edit of a verse, and Back on the form for joining, are disabled while they wait too. A question that closes as soon as it's answered, as "Buy it" does, doesn't wait.
- A dialog can be closed again once there's an answer, or the page gives up, which takes about 30 seconds. If the request may have been saved, the page usually waits for as long as the outage lasts.
- A desk that can't reach the server hides each verse at its deadline, and all of them after two minutes, since a colleague may have passed. They come back when it can. If a pass on a hidden verse is waiting, its dialog stays, without the verse's title.
