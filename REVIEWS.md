# Reviews

## 2027-01-08, at ac4b173
Three bugs, none of them in turns, access or prices.

### Bugs, worst first
1. **A Turkish verse that's typed again in capitals is sold twice.**
   - Input: Ann sends "İyi ki doğdun, canım" to Alder. She then sends "İYİ Kİ DOĞDUN, CANIM" to Birch.
   - Right answer: the second is refused, since it differs only in case (rule 13). "LIEBE GRÜSSE" is refused after "Liebe Grüße".
   - What it did: both were on offer at once, and both publishers bought theirs. A batch's preview finds no fault with the two either, nor with "iyi ki doğdun, canım" beside them.
2. **Mail about one verse that has been held up gives the wrong deadline.**
   - Input: while the mail relay is down, Ann sends a verse to Alder on March 1, with 1-day turns and a 3-day extension. Alder's editor extends, until March 5. The relay is back on March 3.
   - Right answer: the mail says March 5. By NOTES.md, it's about the verses that are on offer when it's sent, and gives the earliest of their deadlines. Mail about two extended verses does give the new one.
   - What it did: on March 3 it sent "It's on offer to Alder alone until Mar 2, 2027, 9:00 AM UTC. You can buy it, pass or extend once." A colleague would take the turn to be over. The mail also offers an extension that has been used, as does the one about two verses.
3. **Verses that differ in a British nation's flag are refused as copies.**
   - Input: Ann sends out "Home is where the heart is" with the emoji for England's flag (U+1F3F4 E0067 E0062 E0065 E006E E0067 E007F). She then sends the same with Scotland's (U+1F3F4 E0067 E0062 E0073 E0063 E0074 E007F).
   - Right answer: both go, since NOTES.md says that emoji count (and rule 14). Ireland's flag and France's are told apart.
   - What it did: it refused the second, saying that the first "has the same words, and is already out or sold". A batch's preview marks such a pair as copies too.

### For the owner to decide
Each of these was seen, and could hurt someone, but may be wanted.
- **A mistyped price can't be mended for the publisher who has the verse.** Ann sets $1.20 for $120, and Alder passes while she's correcting it. Birch then has ten days to buy it for $1.20. The verse's screen says so, but her list has just "Birch" and "$120.00". Likewise, after a pass that says "Too dear", the next publisher already has the old price. This is the open question in NOTES.md.
- **Mail is given up in a long outage.** After two days without a relay, it all arrived. After four, Alder was never told of a turn that had six days left, nor Ann of a sale. Only the log says so. NOTES.md gives no such limit.
- **Mail that has been held up can be out of date for a writer.** Ann was told that a verse had ended "with no sale. You can revise it", when she had sent it out again and sold it.
- **Close copies are sold twice:** "You're 40" and "You´re 40", "You and me" and "You & me", "祝40歳" and "祝４０歳", and "Χρόνια πολλά" and "ΧΡΟΝΙΑ ΠΟΛΛΑ", since Greek capitals drop their accents. So is another writer's exact copy.

README.md or NOTES.md already accepts these, which work as they say:
- A clock that was 21 days ahead for five seconds ended Alder's and Birch's turns for good.
- An offline desk still showed a verse 100 seconds after a colleague had passed it on to Birch. It was gone at two minutes.
- A disabled writer's verse stays on offer, and no admin can empty its line-up.
- Once a verse has been deleted and typed again, a batch sends it to publishers who have had a turn with it.

### What was tried
- **The built server,** with 5,000 verses of 1,000 characters, each out to 20 publishers. A batch, a preview, the list, the desk and a new price each took at most 0.2 seconds, and memory peaked at 120 MB. A visitor and an editor couldn't set a price. In 200 races of a purchase, a pass and a new price, one decision stood each time, at a right price. A repeated request didn't undo a later price, and the list was the same after a kill and a restart.
- **The price form,** with commas, signs, exponents and wide digits, in English and German browsers. Also late and lost requests, saving offline as the verse sells, going Back to another verse, and an Edit form that was older than a new price.
- **The rest of the page:** a half-written note as its verse goes, Back while offline, a double press on Buy, sorting by price, and random steps by a writer and an editor. At phone width, the longest title, price and verse word fit. A publisher's name of 100 letters with no space runs off the verse's screen.
- **Inviting** an address that already has an account.
- **Two planted slips,** in a copy, with which all 144 claims were still proved. A test caught the one that refused an admin's batch over another writer's verse. `stet test` missed the one that forgot a new price when a publisher was dropped from the line-up. The committed program keeps that price.

## 2027-01-09, at 3b5605a
Four more bugs, none of them in who has a verse or what it sells for. The code hasn't changed since the review above, so its three are still open.

### Bugs, worst first
1. **A batch goes out after its writer has canceled it.**
   - Input: Ann previews a batch of two drafts. Her connection drops, and she presses "Send out 2 verses". Nothing happens for four seconds, so she presses Cancel. Nine seconds later, the connection is back.
   - Right answer: nothing is sent, or else Cancel is refused and she's told that it's too late. A verse can't be edited or taken back once it's out.
   - What it did: Cancel closed the dialog, and the list showed two drafts, under a notice that said "Waiting for the server. Please keep this page open." Then both went to Alder for ten days, and the page said "You've sent out 2 verses." If the outage lasts until the page gives up, nothing is sent.
2. **A verse's indents are lost, on every card and in the buyer's copy.**
   - Input: Ann writes a limerick whose third and fourth lines are indented by four spaces. She also writes a tree, `"      *\n     Joy\n    to you\n  and to yours\nthis Christmas time"`, which Alder buys.
   - Right answer: the spaces are kept. NOTES.md says that a verse's words are "saved and shown as they were entered".
   - What it did: they were saved, but the desk showed no indents, and three spaces within a line as one. "Copy the words" gave `"*\n     Joy\n    to you\n…"`, with just the first line's indent gone, so the star is off the tree in the text that the buyer would print.
3. **A Hebrew verse has its punctuation at the wrong end of each line.**
   - Input: Ann sends out a verse with the title "מזל טוב!" and the first line "יום הולדת שמח!".
   - Right answer: each "!" follows its last word, on the left. NOTES.md allows for any script.
   - What it did: Alder's desk drew each closing "!", "." and "?" on the right, ahead of the line's first word.
4. **Offers are mailed to someone whose invitation has expired.**
   - Input: an admin invites Cy as Cedar's only editor, and Cy never accepts. Nine days later, Ann sends a verse to Cedar.
   - Right answer: Cy gets no mail. By NOTES.md, "Mail goes only to someone who may see the verse when it's sent". Cy's link is refused, "Forgot your password?" sends nothing, and Cedar is listed as having no editors.
   - What it did: it mailed Cy "It's on offer to Cedar alone until Mar 20, 2027, 9:01 AM UTC. You can buy it, pass or extend once." So a stranger whose address was invited by a slip hears of Cedar's offers too, though not their words.

### For the owner to decide
Each of these was seen, and could hurt someone, but may be wanted.
- **"Keep it for now" does nothing while a pass is waiting for the network.** The button can be pressed, the dialog stays open, and the verse is passed on when the connection returns.
- **Mail is dropped while a mail setting is missing.** After a start without MAIL_FROM, Alder wasn't told of a turn, nor Ann of a sale, even once it was set again. The log and README.md warn only about accounts.
- **Two writers can have one name.** Bob renamed himself "Ann". The admin's Sales then had a single writer, with $190.00 for her $150.00 and his $40.00, and the verse that Birch had bought from him was credited to "Ann". That matters if writers are paid from that screen.
- **Two publishers can look the same.** "Alder Press" was accepted again with two spaces, and both are shown with one. A writer can't tell which they're lining up.
- **Search misses some text that's on the screen:** "$150", "Jan 19" under "Where it is", and "Editor at Alder" or "Waiting" under People.
- **A pass's note loses its line breaks** on the writer's screen.
- **A new ADMIN_EMAIL always adds an admin,** even while another can sign in. README.md mentions only the case where none can.

### What was tried
All of this held, apart from what's above. It used the built server, Chromium and an SMTP relay, except for the parts that skip days or lose requests, which were scenes.
- **An upgrade** from the first release (7f583ee), with verses in each state. The lists, sales, accounts, a half-written verse and a waiting letter all survived, and an old desk was told to reload.
- **The data folder:** a journal that's cut short or has a flipped bit, a missing folder under DATA_THERE, and a second server. Each was refused at the start.
- **Mail:** a full mailbox or an unknown address among good ones, addresses with accents, line breaks in a publisher's name, and a SITE_URL with a path.
- **Accounts:** 150 races of two admins demoting each other, which always left one. The links of disabled and withdrawn invitations, and a restart after the first admin was demoted. On a shared browser, another writer's draft, Back after signing out, and a second tab.
- **The page:** double clicks in a line-up and on Save, lining up publishers over lost and late requests, a note for one verse when passing on another, and returning to a desk while offline. Editing a price in seven languages and time zones.
- **Size:** a desk of 3,000 offers opened in 3.5 seconds, and a tick took 0.4. After 25 days down, 1,000 verses in 20 batches made one mail for each batch, to the right publisher alone.
