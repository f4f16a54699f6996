# Reviews

## 2027-01-08, at ac4b173
Three bugs, none of them in turns, access or prices.

### Bugs, worst first
1. **A Turkish verse that's typed again in capitals is sold twice.**
   - Input: Ann sends "İyi ki doğdun, canım" to Alder. She then sends "İYİ Kİ DOĞDUN, CANIM" to Birch.
   - Right answer: the second is refused, since it differs only in case (rule 13). "LIEBE GRÜSSE" is refused after "Liebe Grüße".
   - What it did: both were on offer at once, and both publishers bought theirs. A batch's preview finds no fault with the two either, nor with "iyi ki doğdun, canım" beside them.
2. **Mail about one verse that has been held up gives the wrong deadline.**
   - Input: while the mail relay is down, Ann sends a verse to Alder on March 1, with 1-day turns and a 3-day extension. Alder's editor extends, until March 5. The relay is back on March 3.
   - Right answer: the mail says March 5. By NOTES.md, it's about the verses that are on offer when it's sent, and gives the earliest of their deadlines. Mail about two extended verses does give the new one.
   - What it did: on March 3 it sent "It's on offer to Alder alone until Mar 2, 2027, 9:00 AM UTC. You can buy it, pass or extend once." A colleague would take the turn to be over. The mail also offers an extension that has been used, as does the one about two verses.
3. **Verses that differ in a British nation's flag are refused as copies.**
   - Input: Ann sends out "Home is where the heart is" with the emoji for England's flag (U+1F3F4 E0067 E0062 E0065 E006E E0067 E007F). She then sends the same with Scotland's (U+1F3F4 E0067 E0062 E0073 E0063 E0074 E007F).
   - Right answer: both go, since NOTES.md says that emoji count (and rule 14). Ireland's flag and France's are told apart.
   - What it did: it refused the second, saying that the first "has the same words, and is already out or sold". A batch's preview marks such a pair as copies too.

### For the owner to decide
Each of these was seen, and could hurt someone, but may be wanted.
- **A mistyped price can't be mended for the publisher who has the verse.** Ann sets $1.20 for $120, and Alder passes while she's correcting it. Birch then has ten days to buy it for $1.20. The verse's screen says so, but her list has just "Birch" and "$120.00". Likewise, after a pass that says "Too dear", the next publisher already has the old price. This is the open question in NOTES.md.
- **Mail is given up in a long outage.** After two days without a relay, it all arrived. After four, Alder was never told of a turn that had six days left, nor Ann of a sale. Only the log says so. NOTES.md gives no such limit.
- **Mail that has been held up can be out of date for a writer.** Ann was told that a verse had ended "with no sale. You can revise it", when she had sent it out again and sold it.
- **Close copies are sold twice:** "You're 40" and "You´re 40", "You and me" and "You & me", "祝40歳" and "祝４０歳", and "Χρόνια πολλά" and "ΧΡΟΝΙΑ ΠΟΛΛΑ", since Greek capitals drop their accents. So is another writer's exact copy.

README.md or NOTES.md already accepts these, which work as they say:
- A clock that was 21 days ahead for five seconds ended Alder's and Birch's turns for good.
- An offline desk still showed a verse 100 seconds after a colleague had passed it on to Birch. It was gone at two minutes.
- A disabled writer's verse stays on offer, and no admin can empty its line-up.
- Once a verse has been deleted and typed again, a batch sends it to publishers who have had a turn with it.

### What was tried
- **The built server,** with 5,000 verses of 1,000 characters, each out to 20 publishers. A batch, a preview, the list, the desk and a new price each took at most 0.2 seconds, and memory peaked at 120 MB. A visitor and an editor couldn't set a price. In 200 races of a purchase, a pass and a new price, one decision stood each time, at a right price. A repeated request didn't undo a later price, and the list was the same after a kill and a restart.
- **The price form,** with commas, signs, exponents and wide digits, in English and German browsers. Also late and lost requests, saving offline as the verse sells, going Back to another verse, and an Edit form that was older than a new price.
- **The rest of the page:** a half-written note as its verse goes, Back while offline, a double press on Buy, sorting by price, and random steps by a writer and an editor. At phone width, the longest title, price and verse word fit. A publisher's name of 100 letters with no space runs off the verse's screen.
- **Inviting** an address that already has an account.
- **Two planted slips,** in a copy, with which all 144 claims were still proved. A test caught the one that refused an admin's batch over another writer's verse. `stet test` missed the one that forgot a new price when a publisher was dropped from the line-up. The committed program keeps that price.
