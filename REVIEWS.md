# Reviews

## 2027-01-08, at f256791
One bug was found. The examples start from the family in the ticket "I bought it anyway", which is `Santos.on_a_budget()` in the tests. Its box holds Shoes, Cap, Ball and Jeans.

### Bug: a box is closed for good without a gift that Mama's screen shows as ticked
**Input.**
1. On the Shopping screen, Mama ticks the Shoes, and that's saved.
2. Her connection stalls for a few seconds. She ticks the Jeans, which show as ticked at once.
3. Before that tick arrives, Jun moves his Robot to the top of his list, so the Jeans drop out.
4. With the Shoes and the Jeans both showing as ticked, she presses "Close the box" and "Tape it shut". Her connection comes back.

In a scene, use `tab.set_network(:late_request(5s))` for step 2. In Chromium, go offline from step 2 to step 4.

**The right answer.** The box stays open, and she's told about the Jeans, so that she can buy them anyway and then close it. README.md said that closing sends just what her screen had ticked, NOTES.md refuses a closing if the ticks have changed since she saw them, and a box can't be reopened. Without step 3, the same closing is refused.

**What it did.** The tick was refused, and the closing went through. Box 1 was sent with only the Shoes, and reads "You paid 60.00", where she paid 85.50. The Jeans stayed on Ana's list and went into box 2 as still to buy. On the Sent screen, Mama was then told "If you've bought it, find it under “Left out”", where they aren't. Her only warning beforehand was a count that left out the second tick: "1 of 4 bought", and "the 1 thing that you've ticked off".

It also happens if Ana writes a note on the Jeans in step 3, or if what's waiting and then refused is "I bought it anyway".

### For the owner to decide
Each of these was tried. None breaks a rule, but each could hurt someone.
- **Some things that Mama has paid for still can't be recorded.** If Ana takes the Jeans off her list while Mama is at the till, both the tick and "I bought it anyway" are refused, and the 25.50 is in no total. The same goes for a wish with no room: with the four gifts bought, the Robot is refused until she makes the box bigger or keeps less for surprises. That's the open question in NOTES.md.
- **One untick can't be taken back.** Mama buys the Cap, removes Jun, and unticks the Cap by mistake. It's gone, and can't be ticked again. The question that she's asked is the usual one, which doesn't say so.
- **A thing with no price passes any budget.** With a budget of 0 and the Shoes' price blank, the Shoes are on her shopping list. The screen does count the gifts that have no price. All of "the usual pasalubong" start with none.
- **A child can narrow down a limit,** as README.md says. With 50 for each child and an empty list, Jun sees the Perfume (45) fit, and the Shoes (60) read "Not in the budget". Two wishes were enough for that, and he can go on trying.
- **Anyone who has the family's code can keep asking to join.** A removed child asked three times in a row, and had to be turned down each time. Mama can't change the code or block them.
- **Two children can have the same name,** and nobody can be renamed. On the shopping list, only a color tells the two "Perfume, For Ana" rows apart.
- **One family can hold up the others' saves** a little longer than README.md's half a second. With 500 purchases, 280 of them for removed children, one wish took 0.64 s.

### What else was tried, and held
- **Sharing.** About 13,000 random changes went through the built server, and the box was compared after each with a model of NOTES.md's rules. They included ticks, corrections, buying anyway, limits, about 300 closings, children leaving and rejoining, and 42 kills. The gifts, their order and each wish's status always agreed, and no child's view of the box had an amount in it.
- **Callers.** A stranger, a removed child, and a child who repeated Mama's request with her idempotency key got nothing. In 100 races between two requests to buy anyway and the wish's removal, it was bought once or not at all.
- **Size and odd input.** A box of 440 purchases and 50 surprises, with the longest names and notes in emoji, closed and survived a restart. Invisible names, markup in a name, closing days in the years 0 and 9999, and wild box numbers did no harm.
- **The page, in Chromium.** Amounts were typed with commas and other digits, in English and Italian. A price was retyped during its save, ticks were made in a 40-second outage, and a note was written while Mama was being asked to confirm. Each was saved rightly, or she was told. No typed amount or surprise was in local or session storage, and no screen that was tried overflowed at 360 pixels.

Not tried: a real phone, real mail, damaged saved files, and data that an older build saved.

## 2027-01-08, a second review, at be074bf
The code is the same as above, and so is the family in the examples. Two bugs were found. The first is a second way into the bug above, which is still there.

### Bug: an outage alone can close a box for good with other ticks than Mama's screen shows
No child has to do anything, and no tick is refused.

**Input.**
1. On the Shopping screen, the Shoes are ticked and saved.
2. Mama loses her connection. She ticks the Jeans, which show as ticked.
3. After 20 seconds, with the Jeans still showing as ticked, she presses "Close the box" and "Tape it shut".
4. Her connection comes back 38 seconds after the tick.

In a scene, that's `tab.set_network(:offline)`, the tick, `wait(20s)`, the closing, `wait(18s)` and `tab.set_network(:ok)`. In Chromium, it also happened when the connection came back at 33 and 47 seconds, and when it was the server that was down. At 25 and 60 seconds, the box stayed open.

**The right answer.** The box stays open, or goes with both gifts. NOTES.md refuses a closing unless the ticks are as she saw them, and a box can't be reopened.

**What it did.** The tick was given up, and the closing went through. Box 1 was sent with only the Shoes, and reads "You paid 60.00", where she paid 85.50. The Jeans went into box 2 as still to buy. She was left on the Sent screen with "The server can't be reached. Please try again.", which names no gift. Her only warnings beforehand were "Waiting for the server" and a count, "the 1 thing that you've ticked off".

Three other changes in step 2 are lost in the same way:
- **An untick, which loses a wish.** With the Jeans ticked by mistake, she unticks them, and they show as unticked. The box was sent with the Jeans, for 85.50, and they were crossed off Ana's list, though nobody had bought them.
- **A surprise's tick.** The box was sent without the surprise, which went into box 2 as not bought.
- **"I bought it anyway".** The box was sent without the Robot.

A correction is safe, since its dialog stays open until it's answered.

### Bug: on a phone, Mama can't read the address of someone who asks to join
**Input.** Two people who have the family's code ask to join, both as "Ana". Her daughter is anamarie.santos2009@example.com, and the other is anamarie.santos2010@example.org. Mama opens the Family screen in Chromium, as a phone that's 390 pixels wide.

**The right answer.** She can read each address in full. Anyone can call themselves Ana, so it's all that she has to go by, as src/rows.stet and src/account.stet say. Whoever she lets in sees the family's boxes and lists, and gets a share of the box.

**What it did.** The two rows were identical: "Ana", "anamarie.santos20…", "Turn down" and "Let in". Tapping the address shows no more. "Let in" asks nothing, and a child's address is never shown again, so she can't check afterward. These addresses were also cut off at 375, 412 and 430 pixels. At 1,200, they're whole.

### For the owner to decide
Each of these was tried, and isn't in the list above.
- **Back drops a price that has just been typed.** On the Things screen, Mama types 75 over the Ball's 20, and presses Back while still in the field. The price stays at 20, and the box is planned with that. She's only told if she returns to Things without a reload. That list has no Save button, and leaving by a link does save it.
- **A surprise is removed by one tap, with no question and no undo.** The next row then moves under her finger, so two taps 0.7 seconds apart removed two surprises. A quick double tap removes one.
- **A little one who gets an account starts again.** Mama has to remove them and let them in as someone new. With 50 for each child and a Doll (45) already bought for little Bea, the new Bea's wish for it put a second Doll on the shopping list, with no warning.
- **A child who's let into the wrong family is stuck there,** as NOTES.md says. Their account can't leave, ask to join another family or start one, until that Mama removes them.

### What else was tried, and held
- **Data from older builds.** Families that were saved by 87b18d5, 6c4c179 and 8e4ded0 kept their boxes, purchases and surprises, and could then be priced and closed. A tab that was left open on the old page was told to reload, and changed nothing. The old builds refused to start on the new data.
- **Damaged files.** Each of the store's files was cut short, emptied, deleted and altered. The server kept everything or refused to start, except that with its journal cut short, it started with the changes before the cut, and logged that.
- **Mail and accounts.** A release sent codes and a reset link through a relay on the same machine, and refused sign-ups when it had no mail settings. An invitation link survived signing up, and a new password ended the old session.
- **A shared computer.** After Mama signed out, neither Back nor her other tab showed a surprise or an amount. Nor did a child see one by signing in where her session had ended.
- **Screens that stay open.** Through 720 random changes and 30 closings, nine open screens were compared after every sixth change with freshly loaded ones, and always agreed. Mama's totals, each child's cost and the count under "Left out" agreed with sums worked out separately.
- **The page, in Chromium.** Double clicks, Back during a question, a reload during an edit, three time zones, 25 sent boxes, and 194 prices typed in 11 seconds on a slow connection did no harm. Buying anyway was refused if the note changed while she was being asked, even with another of her saves on its way.

Not tried: a real phone, any browser but Chromium, a relay with TLS or a login, and out/backup, since this copy of Stet can't run `stet deploy docker`.
