# Notes

## Open questions
- **Should a purchase that goes in first be able to cost a child a higher wish?** By the ticket's rule it still can. With 22 L for wishes, Ana wants Shoes (10 L) and Jeans (4 L), and Jun a Backpack (12 L) and a Cap (3 L). If the Cap and the Jeans are bought, the turns leave both out, so both go first, and the Backpack takes the room of the Shoes. Putting only the Cap first would have kept the Shoes and both purchases. The tick itself moves nothing, so Ana may lose them days later, as when Jun adds a last wish that can't fit. For now all that are left out go first together.
- **May Mama delete a family while something is ticked as bought?** She could, and it lost the purchase, against the rule below. For now she has to untick it first.
- **May a child leave a family, and may Mama change her code?** For now neither. A child who was let into the wrong family can't join their own until that Mama removes them. Someone whom she has turned down or removed still has the code, and can ask again and again.
- **Should one family's use of the server be limited?** For now anyone may sign up, and may send any number of boxes, which all stay in memory. And the limits on a family don't count what was bought for removed children. A family that's built to be slow, with 480 purchases, takes up to half a second to share out, and every other family's saves wait for that. A quota would cap the first, and a faster `packing.fill` or a cap on purchases the second.

## Rules that always hold
### The box
- What's chosen for a box, with the room kept for surprises, never takes more than its space.
- Something already bought stays in, however the wishes are reordered. It only comes out if Mama takes back her tick, and nothing else that she does drops or alters it. That goes for a surprise too.
- Changing only words never changes which wishes are in the box. That covers a note, a name, a kind and the closing day. Nor does a tick, adding a thing or a child, or saving something unchanged.
- If the turns, taken as though nothing were ticked, include every purchase, sharing out gives exactly that box.
- Only a purchase ever goes in out of turn. Each turn goes to whoever has used the least space and still has a wish that fits. They get the highest such wish on their list.
- Room that one child doesn't use goes to the others. No wish is left out that would still fit.
- The surprises never take more than the room kept for them.
- Closing a box loses no wish. Each was either bought and sent, or is still on its list, in the same order. The surprises that weren't bought go in the next box.
- A closed box never changes, and nor do its surprises.
- A thing is on a child's list at most once.

### Who may see and do what
- **Mama** sees everything in her own family. Only she lets children in or removes them, lists things, sets the box's size and the room for surprises, ticks off purchases and closes the box.
- **A child** sees their family's boxes, Mama's things and their siblings' wishes. Only they can edit their own list, and they can edit no other. Mama can't edit it either.
- **A little one** has no account, so Mama keeps their list, and nobody else can edit it.
- Children see the room kept for surprises, but never what the surprises are, even after the box is closed.
- **Someone who has asked to join** sees only the family's name until Mama lets them in.
- **Anyone else** sees nothing of a family, and can change nothing in it.
- Nobody is put in a family without asking, and nobody is in two.

## Other rules
- Space is counted in whole liters, from 1 to 500.
- The box is shared out again when a wish is added, moved or removed, when a thing's size or whether Mama can get it changes, when the box's size or the room for surprises changes, when a child is removed, and when a tick is taken back.
- A purchase takes its turn at its place on the list, with the size that it was bought with, even if Mama can no longer get that thing.
- If the turns leave purchases out, all of those go in first, counting toward their children's shares, and the turns are taken again. That's repeated, keeping those already put first, until none is left out. Those put first keep the order that they had in the box.
- Mama can't tick a wish that got no room. She can make more room, or send it as a surprise.
- Everyone starts each box at zero, whatever they got in the last.
- When children have used the same space, they go in the order that they joined. Each new box starts one child further along. Whoever goes first keeps that place when another child joins or is removed, and if they're removed themselves, it passes to the next.
- A list holds 20 wishes, and a family has up to 12 children, 200 things, and 50 surprises in a box.
- A wish that has been bought can't be removed or reworded. It keeps the name and size that it was bought with, even if Mama edits the thing.
- A thing that Mama can't get for now stays on the lists, and is passed over. A thing can only be deleted while nobody wishes for it.
- Removing a child deletes their list. What's been bought for them stays in its box, under their name. It's on no list, so the turns always leave it out, and it goes in first.
- Removing someone who isn't her child does nothing, and isn't refused, so Mama can't tell whether they're in another family.
- A surprise that's been bought has to be unticked before it's removed. Room that's kept for surprises isn't passed to the children unless Mama lowers it, and she can't make the box too small for what she has bought.
- Closing is refused if a wish or a surprise has been ticked or unticked since Mama saw the list. So is a tick that arrives after its box has closed.
- A box can't be closed until something has been bought. The next one has the same size and room for surprises.
- The day that Mama plans to close the box is only a reminder. Nothing happens when it passes.
- Someone who started a family by mistake can delete it, while it has no children, has sent no box, and has nothing ticked as bought.
