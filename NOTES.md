# Notes

## Open questions
There are none.

## Rules that always hold
### The box
- What's chosen for a box, with the room kept for surprises, never takes more than its space.
- Something already bought stays in, however the wishes are reordered. It only comes out if Mama takes back her tick, and nothing else that she does drops or alters it, except that she can correct what she paid. A bought surprise stays in too.
- Changing only words never changes which wishes are in the box. That covers a note, a name, a kind and the closing day. Nor does ticking a wish that's in the box, adding a thing or a child, or saving something unchanged.
- If the turns, with each purchase waiting for its own, include every purchase, sharing out gives exactly that box.
- Only a purchase ever goes in out of turn. Each turn goes to whoever has used the least space and still has a wish that fits. They get the highest such wish on their list.
- Room that one child doesn't use goes to the others. No wish is left out that would still fit.
- A wish fits if there's room, and its price takes neither the box past its budget nor its child past their limit. One that's free or unpriced needs only room. A blank limit limits nothing, so with both blank, prices make no difference to the sharing.
- The app never plans overspending. While any gift that costs money is still to buy, the box is within its budget, and that gift's child is within their limit.
- Buying a wish anyway buys just the wish that Mama saw, once, with the name, note, size and price that she saw.
- The surprises never take more than the room kept for them. They have no price, and count toward no limit.
- Closing a box loses no wish. Each was either bought and sent, or is still on its list, in the same order. The surprises that weren't bought go in the next box.
- A closed box holds exactly what Mama saw as bought when she closed it, whatever her connection did. A closing that didn't go ahead never happens later by itself.
- A closed box never changes, and nor do its surprises.
- A thing is on a child's list at most once.

### Who may see and do what
- **Mama** sees everything in her own family. Only she lets children in or removes them, lists things, sets the box's size and the room for surprises, sets any amount, ticks off purchases, buys a left-out wish anyway and closes the box.
- **A child** sees their family's boxes, Mama's things and their siblings' wishes. Only they can edit their own list, and they can edit no other. Mama can't edit it either.
- **A little one** has no account, so Mama keeps their list, and nobody else can edit it.
- Children see the room kept for surprises, but never what the surprises are, even after the box is closed.
- No price, limit or total is ever sent to a child, even after the box is closed.
- **Someone who has asked to join** sees only the family's name until Mama lets them in.
- **Anyone else** sees nothing of a family, and can change nothing in it.
- Nobody is put in a family without asking, and nobody is in two.

## Other rules
- Space is counted in whole liters, from 1 to 500.
- An amount runs from 0 to 1,000,000, with up to two decimals and no currency, or is blank, as each is at first. Amounts add up exactly, and are shown with two decimals. A gift with no price adds nothing to a total, and one at 0.00 counts as priced.
- The box is shared out again when a wish is added, moved or removed, when a thing's size, its price or whether Mama can get it changes, when the box's size, the room for surprises or a limit changes, when a child is removed, when a tick is taken back, when a left-out wish is bought anyway, and when what was paid is corrected. A new price or a correction does this even with both limits blank.
- A purchase takes its turn at its place on the list, with the size that it was bought with and at what she paid, even if Mama can no longer get that thing.
- If the turns leave purchases out, all of those go in first together, counting toward their children's shares and both limits, and the turns are taken again. That's repeated, keeping those already put first, until none is left out. Those put first keep the order that they had in the box, and a wish that has just been bought anyway follows them. This can cost a child a higher wish, even some time after the tick.
- A wish that's left out reads "Not in the budget" if it fits the free room, and "No room" if it doesn't. Everyone sees the same.
- Those wishes are listed under Mama's shopping list, in its order, in a folded section, "Left out", which is hidden when there are none. She can buy one anyway, after she's told that wishes still to buy may give way. Neither limit stops her, and it's then a purchase like any other.
- Buying anyway is refused if the wish doesn't fit beside her other purchases and the room kept for surprises. She's told how much is left, and can make the box bigger or keep less for surprises.
- It's also refused if the box has closed, the wish has been removed or has a new note, or the thing has been switched off or changed in any way, even in Mama's own note on it. A wish that has only moved on its list hasn't changed. If it has gone into the box, it's an ordinary tick, and if it's already bought, nothing changes.
- If a wish leaves "Left out" while Mama is being asked to confirm, the question is withdrawn, she's told, and nothing is bought.
- An ordinary tick of a wish that's no longer in the box is refused. The refusal points Mama to "Left out" if the wish is listed there.
- A price that Mama types in the list of things is saved as she leaves its field, even by Back or Forward, and never before. One that isn't an amount isn't saved.
- A purchase keeps the price that Mama saw as she ticked it, even a blank one. A tick is refused if the price has changed since she saw it.
- Until the box closes, Mama can correct what she paid for a purchase, or blank it. That changes nothing else about it, and leaves the thing's price alone. Unticking forgets the correction.
- Neither a correction nor a lower limit is refused for going over. Mama is shown the excess.
- Everyone starts each box at zero, whatever they got in the last.
- When children have used the same space, they go in the order that they joined. Each new box starts one child further along. Whoever goes first keeps that place when another child joins or is removed, and if they're removed themselves, it passes to the next.
- A list holds 20 wishes, and a family has up to 12 children, 200 things, and 50 surprises in a box.
- A wish that has been bought can't be removed or reworded. It keeps the name and size that it was bought with, even if Mama edits the thing.
- A thing that Mama can't get for now stays on the lists, and is passed over. A thing can only be deleted while nobody wishes for it.
- Mama is shown the whole name and address of each person who asks to join, on any screen from 360 pixels wide.
- Only Mama removes a child, so a child can't leave by themselves. The family's code never changes.
- Removing a child deletes their list. What's been bought for them stays in its box, under their name, and counts toward both limits. It's on no list, so the turns always leave it out, and it goes in first.
- Unticking a purchase that's on no list takes it out of the box for good, and the question says so. That's so even if its child has been let back in, until they wish for it again. If that changes while Mama is being asked, the question is withdrawn.
- Removing someone who isn't her child does nothing, and isn't refused, so Mama can't tell whether they're in another family.
- Mama is asked, by its name, before a surprise is removed. One that's been bought has to be unticked first, even if it was ticked while she was being asked.
- Room that's kept for surprises isn't passed to the children unless Mama lowers it, and she can't make the box too small for what she has bought.
- Closing is refused if a wish or a surprise has been ticked or unticked, a wish has been bought anyway, or what she paid has been corrected, since Mama saw the list. So is a tick or a correction that arrives after its box has closed.
- While a tick, an untick or buying anyway is still being saved, "Close the box" only tells her so, and she has to press it again afterward.
- If one of those is refused or given up, the message names the gift or surprise. So does the question before closing, until she has put it right or reloaded the page. She may still close the box without it.
- A box can't be closed until something has been bought. The next one has the same size, room for surprises and limits.
- The day that Mama plans to close the box is only a reminder. Nothing happens when it passes.
- Someone who started a family by mistake can delete it, while it has no children, has sent no box, and has nothing ticked as bought. So Mama unticks first.
- There's no quota on a family's use of the server.
