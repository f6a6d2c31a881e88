# Room in Mama's Box

A mother working abroad takes her family's orders for the next balikbayan box. She lists what she can buy and keeps some room for surprises. Her children rank their wishes, and the box fills itself: the next wish that fits goes to whoever has used the least space. She can price her things, and give the box a budget and a limit for each child, which her children never see. She ticks off what she buys, even a wish that was left out, corrects what she paid, and closes the box, and the other wishes carry over. NOTES.md has the rules.

    stet run --watch      # serves it at http://127.0.0.1:8081, and prints the mail that it would send
    stet test --scripts   # runs the tests, which need Node 22.15 or later, Chromium and Python 3
    stet prove            # proves the claims

Create an account with the code that's printed, choose "I'm Mama", and send your children the link on the Family screen. To try it alone, start with the usual pasalubong under Things, and add a few little ones, whose lists Mama keeps. One server holds many families, and has no admin.

## What a child can infer about money
A child is sent no amount, but sees which gifts were chosen, and money affects that.
- "Not in the budget" tells them that the thing costs something, that Mama has set a limit, and that the price is more than what's left under it. It doesn't say which limit, though a sibling's wishes still going in may show that it's the one for each child.
- By adding and moving wishes, and watching what goes in, they can tell which things cost more than others. A child who knows what things cost in the shops can narrow a limit down closely, and so estimate what's spent on each sibling. Nothing limits how often they try.
- When gifts come or go with no change to any list or size, Mama has changed a price or a limit, corrected a purchase, or bought a wish that was left out. A purchase that jumps to the front of the turns though it had room suggests that money is tight, and what still goes in when little else does is probably free or unpriced.

## What's proved
All but the last of these proofs are about the server. They trust Stet's store and sign-in, and say nothing of a call that panics. A server that refused everything would pass most of them, so it's the tests that show that fair requests are accepted.

In all of these rules, a gift with no price counts as free, and surprises cost nothing. A *purchase* is a wish that Mama has ticked or bought anyway.

**Every change keeps these, even a kind that's added later** (`State.rules` in src/state.stet). They're also checked on every save.
- What's chosen, with the room kept for surprises, never takes more than the box's space.
- The app never plans overspending. While any gift that costs money is still to buy, the box is within its budget, and that gift's child is within their limit. What Mama has already bought can go over either.
- A purchase stays in the open box just as it is, unless Mama unticks it or corrects its price. Only she adds one, by ticking it or buying it anyway. A family can't be deleted with one in its box.
- A wish that's bought anyway is on her child's list, for a thing that she can get, at that thing's size and price.
- Changing only a note, a name, a kind or the closing day moves nothing into or out of the box. Nor does ticking a wish that's in the box, adding a thing or a child, or saving something unchanged.
- Nobody but a child can edit that child's list, and nobody but Mama a little one's. She can still remove a child, list and all, and closing a box crosses off what was sent.
- Only Mama changes her things and their prices, her surprises, or the box's size and limits. Only she adds a child, who has to have asked unless they're a little one.
- A bought surprise stays as it is until she unticks it.
- Closing sends exactly the wishes and surprises that were saved as bought. The others carry over in the same order. The sent box and the next one both keep the size and the limits.
- A closed box never changes, and nor do its surprises.

**These are always true of the saved data** (src/fairness.stet, src/invariants.stet and src/surprise_rules.stet). A wish *fits* if there's room for it, and it's either free or within each limit that's set.
- No wish that Mama can get is left out of the open box if it would still fit, and none is in twice.
- Each gift that's still to buy is on its child's list, at the thing's size and price.
- Each gift that's still to buy had a fair turn: no child who had used less space had a wish that fit, and no higher wish of its own child's did. A purchase may go in out of turn.
- The surprises fit in their room, nobody is in two families, a thing is on a list at most once, and every wish is for a thing that's listed.

That isn't proved of data that an older build saved. A release checks such data as it starts and at each save, but only for the surprises' room, two families and repeated wishes.

**Buying and closing go by what Mama saw** (src/shopping.stet, src/surprises.stet and src/sending.stet). Here that means what her page says she saw, and the page is only tested.
- A tick, an untick, a correction or buying anyway counts only in the box that she was looking at, and changes no purchase or surprise but the one that she chose. Nothing else changes an open box's purchases.
- A wish is bought just as she saw it, at that price.
- Buying anyway adds exactly one purchase, and only if the child still wishes for it with that note, and the thing is unchanged and switched on. If it's already bought, nothing changes. If it has gone into the box meanwhile, nothing moves.
- Closing sends just the wishes and surprises that she saw as bought, and takes the sent wishes off every child's list.

**Sharing out follows the turns** (src/boxes.stet and src/packing.stet). Each purchase waits for its turn, with its own size and price, and ties go round from the child who is first in that box. If those turns include every purchase, they give exactly the box. Which purchases go first when they don't is only tested.

**What people can learn.** These proofs list today's queries and mutations by hand, and none covers timing.
- The surprises stay secret (src/secrecy.stet). Only the eight exports listed in src/main.stet can read them, and each gives a child the same answer whatever they are. Planning them, resizing the box or closing it copies nothing about them to where a child could read it. A child can still infer that they fit their room, and that a box that was sent with no wishes had one.
- The compiler stops a new export from reading the surprises, with two gaps. It could call one of those eight in its own file, and src/state.stet could tell whether a box ever had any.
- No query sends a child a price, a limit or a total, even for a sent box (src/hidden_amounts.stet). They get the same answer whatever the amounts are, so long as the same gifts were chosen. The section above says what they can infer from those gifts.
- Families can't see one another (src/separation.stet). Every query gives the same answer whatever is saved about other families, and someone who is waiting to join learns only the family's name. A mutation that's given the id of someone outside the family tells nothing about them.
- No query depends on any sent box but the one that's asked for and the last (src/replies.stet).

**The page asks first** (site/src/app.stet). It never removes a surprise or a child, deletes the family or closes the box until Mama has said yes to a question. What that question says is only tested.

## What's only tested
- Which child a box has first, which purchases go first when the turns leave some out, that a wish that's bought anyway follows them, and that each mutation that should share the box out gives exactly that box, and not just a fair one. src/sharing_model.tests compares those with sharing by hand, over several boxes.
- That the other mutations, and exports that are added later, tell nothing of another family. src/access.tests finds each export by itself.
- That a child's mutations, and exports that are added later, send them no amount. src/spending.tests finds each export by itself.
- That a correction saves the amount that Mama typed, and that neither it nor a lower limit is refused for going over.
- That neither limit stops Mama from buying a wish anyway, and that a refused tick points her to "Left out" only if the wish is there.
- That a mutation makes the change that was asked for, that a query shows the family's rows rightly, and that new words reach the shopping list.
- That a bought wish can't be removed or reworded, and the limits on a family's size.
- That the page doesn't close a box while a change to what's bought is on its way, and names each that wasn't saved. src/unsaved.tests draws her changes, her connection's troubles and their timing.
- That a price is saved however she leaves its field, that an untick's question says when it's for good, and that the longest names and addresses fit a phone. Layout is only tried in Chromium.
- Accounts, everything that the page shows, including Mama's totals, "Not in the budget" and which wishes are under "Left out", and that it tells the server rightly what Mama saw. Scenes use it as several people, with stale screens, races, lost replies and crashes.

## The code
Start with src/rows.stet, src/state.stet and src/access.stet. Most other files in src/ export what the screens in site/src/ call, and share/ has what both sides use. src/proofs/ has lemmas, which you needn't read to see what's claimed.

The page uses Stet's look, data_table, sortable, dialog, menus, tabs, toasts, tooltips and icons. It leaves out combobox, since children browse all of Mama's things, with their sizes, and don't pick one by name. It also leaves out data_table's grid, whose cells open for editing by a key or a double click. Prices are plain fields in the table, so that one tap brings up a phone's keypad.

## Putting it online
Stet's pages are experimental, and `stet doc KNOWN.pages` lists their known bugs.

**One family can slow the others.** Anyone may sign up, and there's no quota. Saves are made one at a time, and a family that's built to be slow, with hundreds of purchases, takes up to half a second to share out, while every other family's saves wait. Sent boxes also stay in memory, however many there are.

For a hosting service, run `stet release --verify --target x86_64-linux-gnu` and then `stet deploy docker`, which adds a Dockerfile and out/backup. Ship everything in out/, and give it these settings. `stet doc DEPLOY BACKUPS` has the rest.
- HOST=0.0.0.0 serves other machines, and PORT is 8080 by default. HOSTS lists the names that people call it by, separated by commas, such as notes.example.com or a router's nas.lan or nas.fritz.box. The server refuses any other, apart from an address or a local name such as localhost.
- STET_BEHIND_PROXY=https says that a proxy in front of it handles TLS. With no proxy, as on a local network, set it to `none`. Passwords and cookies then travel unencrypted.
- DATA is the folder that it saves in, which has to be on a disk that lasts. After the first start, set DATA_THERE=1, so that it won't start empty if that disk is missing. Back it up with `out/backup --from FOLDER --to NEW_FOLDER`, and never with cp.
- SMTP is the mail relay's HOST:PORT, and SMTP_LOGIN is user:password@HOST if it needs a login. MAIL_FROM is the sender's address, and SITE_URL is where a mail's links lead. A built server starts without these, but nobody can join until they're set. To print the mail instead, on your own machine, set SMTP=log.
