# Notes
A *purchase* is a wish that Mama has ticked or bought anyway.

## Rules that always hold
### The box
- What's chosen for a box, with the room kept for surprises, never takes more than its space. The surprises never take more than their room.
- A wish *fits* if there's room, and its price takes neither the box past its budget nor its child past their limit. One that's free or unpriced needs only room. A blank limit limits nothing, and surprises have no price.
- Each turn goes to whoever has used the least space and still has a wish that fits, and they get the highest such wish on their list. No wish is left out that would still fit.
- Only a purchase ever goes in out of turn. If the turns, with each purchase waiting for its own, include every purchase, sharing out gives exactly that box.
- The app never plans overspending. While any gift that costs money is still to buy, the box is within its budget, and that gift's child is within their limit.
- Ticking a wish or buying it anyway buys just the wish that Mama saw, once, with the name, note, size and price that she saw.
- A purchase or a bought surprise stays in as it is until Mama unticks it, except that she can correct what she paid for a purchase.
- Changing only a note, a name, a kind or the closing day never changes which wishes are in the box. Nor does ticking a wish that's in the box, adding a thing or a child, or saving something unchanged.
- A closed box holds exactly what Mama saw as bought when she closed it, whatever her connection did, and it never changes, nor do its surprises. A closing that didn't go ahead never happens later by itself.
- Closing a box loses no wish. Each was either sent, or is still on its list, in the same order. The surprises that weren't bought go in the next box.
- A thing is on a child's list at most once.

### Who may see and do what
- **Mama** sees everything in her own family. Only she lets children in or removes them, lists things, sets the box's size and the room for surprises, sets any amount, buys and closes the box.
- **A child** sees their family's boxes, Mama's things, their siblings' wishes and the room kept for surprises. They never see what the surprises are, and are never sent a price, a limit or a total, even after the box is closed. Only they can edit their own list, and they can edit no other.
- **A little one** has no account, so Mama keeps their list, and nobody else can edit it.
- **Someone who has asked to join** sees only the family's name until Mama lets them in. Nobody with an account is put in a family without asking, and nobody is in two.
- **Anyone else** sees nothing of a family, and can change nothing in it.

## Other rules
### Sizes, amounts and things
- Space is counted in whole liters, from 1 to 500. A list holds 20 wishes, and a family has up to 12 children, 200 things, and 50 surprises in a box.
- An amount runs from 0 to 1,000,000, with up to two decimals and no currency, or is blank, as each is at first. Amounts add up exactly, and are shown with two decimals. A gift with no price adds nothing to a total, and one at 0.00 counts as priced.
- A price that Mama types in the list of things is saved as she leaves its field, even by Back or Forward, and never before. One that isn't an amount isn't saved.
- A thing that Mama can't get for now stays on the lists, and is passed over. A thing can only be deleted while nobody wishes for it.
- Room that's kept for surprises isn't passed to the children unless Mama lowers it, and she can't make the box too small for what she has bought.

### Sharing out
- The box is shared out again when a wish is added, moved or removed, when a thing's size, its price or whether Mama can get it changes, when the box's size, the room for surprises or a limit changes, when a child is removed, and after an untick, a correction or buying a left-out wish. A new price or a correction does this even with both limits blank.
- Everyone starts each box at zero. Children who have used the same space go in the order that they joined, and each new box starts one child further along. Whoever goes first keeps that place when another child joins or is removed, and if they're removed themselves, it passes to the next.
- A purchase takes its turn at its place on the list, with the size that it was bought with and at what she paid, even if Mama can no longer get that thing.
- If the turns leave purchases out, all of those go in first together, counting toward their children's shares and both limits, and the turns are taken again. That's repeated, keeping those already put first, until none is left out. Those put first keep the order that they had in the box, and a wish that has just been bought anyway follows them. This can cost a child a higher wish, even some time after the tick.
- A wish that's left out reads "Not in the budget" if it fits the free room, and "No room" if it doesn't. Everyone sees the same. Those wishes are listed under Mama's shopping list, in its order, in a folded section, "Left out", which is hidden when there are none.

### Buying
- A tick is refused if the gift has changed since Mama saw it, even in its price, or is no longer in the box. That refusal points her to "Left out" if the wish is listed there. Once a box has closed, every change to what's bought for it is refused.
- Mama can buy a left-out wish anyway, whatever her limits, after she's told that wishes still to buy may give way. It's then a purchase like any other.
  - It's refused if it doesn't fit beside her other purchases and the room kept for surprises, and she's told how much is left.
  - It's refused if the wish has been removed or has a new note, or the thing has been switched off or changed in any way, even in Mama's own note. A wish that has only moved on its list hasn't changed.
  - If the wish leaves "Left out" while she's being asked, the question is withdrawn, she's told, and nothing is bought. If it goes into the box after she has answered, it's an ordinary tick, and if it's already bought, nothing changes.
- A wish that has been bought can't be removed or reworded. It keeps its name, its size and its price, even a blank one, if Mama edits the thing.
- Mama can correct what she paid for a purchase, or blank it. That leaves the thing's price alone, and unticking forgets it. Neither a correction nor a lower limit is refused for going over, and she's shown the excess.
- Unticking a purchase that's on no list takes it out of the box for good, and the question says so. That's so even if its child has been let back in, until they wish for it again. If that changes while Mama is being asked, the question is withdrawn.
- Mama is asked, by its name, before a surprise is removed. One that's been bought has to be unticked first, even if it was ticked while she was being asked.

### Closing
- A box can't be closed until something has been bought. The next one has the same size, room for surprises and limits.
- Closing goes by what's saved as bought, and Mama has to have seen that.
  - It's refused if a purchase or a bought surprise has come or gone, or what she paid has been corrected, since she saw the list.
  - While a tick, an untick or buying anyway is still being saved, "Close the box" only tells her so, and she has to press it again afterward.
  - If one of those is refused or given up, the message names the gift or surprise. So does the question before that box is closed, until she has put it right or reloaded the page. She may still close the box without it.
- The day that Mama plans to close the box is only a reminder. Nothing happens when it passes.

### The family
- Mama is shown the whole name and address of each person who asks to join, on any screen from 360 pixels wide.
- A child can't leave by themselves, and the family's code never changes.
- Removing a child deletes their list. What's been bought for them stays in its box, under their name, and counts toward both limits. It's on no list, so it always goes in first.
- Removing someone who isn't her child does nothing, and isn't refused, so Mama can't tell whether they're in another family.
- Someone who started a family by mistake can delete it, while it has no children, has sent no box, and has nothing ticked as bought.
