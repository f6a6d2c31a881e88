# Reviews

## 2027-01-08, at f256791
One bug was found. The examples start from the family in the ticket "I bought it anyway", which is `Santos.on_a_budget()` in the tests. Its box holds Shoes, Cap, Ball and Jeans.

### Bug: a box is closed for good without a gift that Mama's screen shows as ticked
**Input.**
1. On the Shopping screen, Mama ticks the Shoes, and that's saved.
2. Her connection stalls for a few seconds. She ticks the Jeans, which show as ticked at once.
3. Before that tick arrives, Jun moves his Robot to the top of his list, so the Jeans drop out.
4. With the Shoes and the Jeans both showing as ticked, she presses "Close the box" and "Tape it shut". Her connection comes back.

In a scene, use `tab.set_network(:late_request(5s))` for step 2. In Chromium, go offline from step 2 to step 4.

**The right answer.** The box stays open, and she's told about the Jeans, so that she can buy them anyway and then close it. README.md said that closing sends just what her screen had ticked, NOTES.md refuses a closing if the ticks have changed since she saw them, and a box can't be reopened. Without step 3, the same closing is refused.

**What it did.** The tick was refused, and the closing went through. Box 1 was sent with only the Shoes, and reads "You paid 60.00", where she paid 85.50. The Jeans stayed on Ana's list and went into box 2 as still to buy. On the Sent screen, Mama was then told "If you've bought it, find it under “Left out”", where they aren't. Her only warning beforehand was a count that left out the second tick: "1 of 4 bought", and "the 1 thing that you've ticked off".

It also happens if Ana writes a note on the Jeans in step 3, or if what's waiting and then refused is "I bought it anyway".

### For the owner to decide
Each of these was tried. None breaks a rule, but each could hurt someone.
- **Some things that Mama has paid for still can't be recorded.** If Ana takes the Jeans off her list while Mama is at the till, both the tick and "I bought it anyway" are refused, and the 25.50 is in no total. The same goes for a wish with no room: with the four gifts bought, the Robot is refused until she makes the box bigger or keeps less for surprises. That's the open question in NOTES.md.
- **One untick can't be taken back.** Mama buys the Cap, removes Jun, and unticks the Cap by mistake. It's gone, and can't be ticked again. The question that she's asked is the usual one, which doesn't say so.
- **A thing with no price passes any budget.** With a budget of 0 and the Shoes' price blank, the Shoes are on her shopping list. The screen does count the gifts that have no price. All of "the usual pasalubong" start with none.
- **A child can narrow down a limit,** as README.md says. With 50 for each child and an empty list, Jun sees the Perfume (45) fit, and the Shoes (60) read "Not in the budget". Two wishes were enough for that, and he can go on trying.
- **Anyone who has the family's code can keep asking to join.** A removed child asked three times in a row, and had to be turned down each time. Mama can't change the code or block them.
- **Two children can have the same name,** and nobody can be renamed. On the shopping list, only a color tells the two "Perfume, For Ana" rows apart.
- **One family can hold up the others' saves** a little longer than README.md's half a second. With 500 purchases, 280 of them for removed children, one wish took 0.64 s.

### What else was tried, and held
- **Sharing.** About 13,000 random changes went through the built server, and the box was compared after each with a model of NOTES.md's rules. They included ticks, corrections, buying anyway, limits, about 300 closings, children leaving and rejoining, and 42 kills. The gifts, their order and each wish's status always agreed, and no child's view of the box had an amount in it.
- **Callers.** A stranger, a removed child, and a child who repeated Mama's request with her idempotency key got nothing. In 100 races between two requests to buy anyway and the wish's removal, it was bought once or not at all.
- **Size and odd input.** A box of 440 purchases and 50 surprises, with the longest names and notes in emoji, closed and survived a restart. Invisible names, markup in a name, closing days in the years 0 and 9999, and wild box numbers did no harm.
- **The page, in Chromium.** Amounts were typed with commas and other digits, in English and Italian. A price was retyped during its save, ticks were made in a 40-second outage, and a note was written while Mama was being asked to confirm. Each was saved rightly, or she was told. No typed amount or surprise was in local or session storage, and no screen that was tried overflowed at 360 pixels.

Not tried: a real phone, real mail, damaged saved files, and data that an older build saved.
