# Room in Mama's Box

A mother working abroad takes her family's orders for the next balikbayan box. She lists what she can buy and keeps some room for surprises. Her children rank their wishes, and the box fills itself: the next wish that fits goes to whoever has used the least space. She can price her things, and give the box a budget and a limit for each child, which her children never see. She ticks off what she buys, even a wish that was left out, corrects what she paid, and closes the box, and the other wishes carry over. NOTES.md has the rules.

    stet run --watch      # serves it at http://127.0.0.1:8081, and prints the mail that it would send
    stet test --scripts   # runs the tests, which need Node 22.15 or later, Chromium and Python 3
    stet prove            # proves the claims

Create an account with the code that's printed, choose "I'm Mama", and send your children the link on the Family screen. To try it alone, start with the usual pasalubong under Things, and add a few little ones, whose lists Mama keeps. One server holds many families, and has no admin.

## What a child can infer about money
A child is sent no amount, but sees which gifts were chosen, and money affects that.
- "Not in the budget" tells them that the thing costs something, that Mama has set a limit, and that the price is more than what's left under it. It doesn't say which limit, though a sibling's wishes still going in may show that it's the one for each child.
- By adding and moving wishes, and watching what goes in, they can tell which things cost more than others. A child who knows what things cost in the shops can narrow a limit down closely, and so estimate what's spent on each sibling. Nothing limits how often they try.
- When gifts come or go with no change to any list or size, Mama has changed a price or a limit, corrected a purchase, or bought a wish that was left out. A purchase that jumps to the front of the turns though it had room suggests that money is tight, and what still goes in when little else does is probably free or unpriced.

## What's proved
The proofs trust Stet's store and sign-in. They're about calls that don't panic, and a server that refused everything would pass most of them, so it's the tests that show that fair requests are accepted.

**For every mutation, even one that's added later** (`State.rules` in src/state.stet). These are also checked on every save.
- What's chosen, with the room kept for surprises, never takes more than the box's space.
- The app never plans overspending. While any gift that costs money is still to buy, the box is within its budget, and that gift's child is within their limit.
- An open box's purchases stay just as they are, prices included, unless Mama ticks one, unticks one, corrects its price or buys one left-out wish, and changes nothing else. That wish has to be on her child's list, for a thing that she can get, at its size and price. A family can't be deleted with one in its box.
- Changing only a note, a name, a kind or the closing day moves nothing into or out of the box. Nor does ticking a wish that's in the box, adding a thing or a child, or saving something unchanged.
- Only a child edits their own list, and only Mama a little one's. She can remove a child, and their list with them.
- Only Mama changes her things and their prices, her surprises, or the box's size and limits. Only she adds a child, who has to have asked unless they're a little one.
- A bought surprise stays as it is until she unticks it.
- Closing sends exactly the wishes and surprises that were bought, in a box of the size and limits that it had. The others carry over in the same order, to a box of the same size and limits. A closed box never changes, and nor do its surprises.

**Of all the saved data.** These are true of a new store, and every mutation keeps them true.
- Every box is fair to its family's lists (src/fairness.stet). A wish fits if there's room, and it's free, unpriced or within each limit that's set. No wish that Mama can get and that would still fit is left out, and none is in twice. Each gift that isn't bought is on its child's list, at the thing's size and price. At its turn, no child who had used less space had a wish that fit, and no higher wish of that child's did.
- The surprises fit in their room, nobody is in two families, a thing is on a list at most once, and every wish is for a thing that's listed (src/invariants.stet and src/surprise_rules.stet).

Those proofs don't cover rows that an older build saved. A release tests such rows as it starts, and again at each save, except for fairness and that each wish's thing is listed.

**For single functions:**
- Sharing out saves just what `packing.fill` gives for the saved lists, with each purchase at its place, size and price, and ties going round from the child whom the box has first (src/boxes.stet). If the turns include every purchase, that's exactly the box (src/packing.stet).
- None of today's queries depends on any sent box but the one that's asked for and the last (src/replies.stet).
- Only `shopping.set_bought`, `shopping.buy_anyway` and `shopping.correct_price` can change an open box's purchases, and only the one that Mama chose.
- A correction, or a tick of a wish or a surprise, only counts in the box that Mama was looking at. A wish is bought just as she saw it, at that price, and `surprises.set_bought` changes only the surprise that she chose.
- Only Mama buys a wish anyway, and only for the box that she was looking at. If it's already bought, nothing changes. Otherwise exactly one purchase is added, just as she saw it, and only if the child still wishes for it with that note, and the thing is unchanged and switched on. If the wish has gone into the box meanwhile, nothing moves (src/shopping.stet).
- Closing sends just the wishes and surprises that her screen had ticked, and takes the sent wishes off every child's list (src/sending.stet).

**About what people can learn.** None of these covers timing.
- The surprises stay secret (src/secrecy.stet). The compiler lets only the eight exports listed in src/main.stet read what they are, and no other file's export can call those. It wouldn't stop a new export in the same file from calling one, or src/state.stet from telling whether a box ever had surprises. Those eight give a child the same answer whatever the surprises are. When Mama plans surprises, resizes the box or closes it, nothing about them is copied to another table. A child can still infer that they fit their room, and that a box that was sent with no wishes had one.
- None of today's queries sends a child a price, a limit or a total (src/hidden_amounts.stet). Each gives anyone but a Mama the same reply or refusal whatever the amounts are, so long as the same gifts were chosen. That holds for sent boxes too. The proof lists its queries by hand.
- Families can't see one another (src/separation.stet). Each of today's eight queries gives the same reply or refusal whatever is saved about other families, and someone who is waiting learns only the family's name. Today's mutations that take a person's id tell nothing about someone outside the family. These proofs list their exports by hand.

## What's only tested
- Which child a box has first, which purchases go first when the turns leave some out, that a wish that's bought anyway follows them, and that each mutation that should share the box out gives exactly that box, and not just a fair one. src/sharing_model.tests compares those with sharing by hand, over several boxes.
- That the other mutations, and exports that are added later, tell nothing of another family. src/access.tests finds each export by itself.
- That a child's mutations, and exports that are added later, send them no amount. src/spending.tests finds each export by itself.
- That a correction saves the amount that Mama typed, and that neither it nor a lower limit is refused for going over.
- That neither limit stops Mama from buying a wish anyway, and that a refused tick points her to "Left out" only if the wish is there.
- That a mutation makes the change that was asked for, that a query shows the family's rows rightly, and that new words reach the shopping list.
- That a bought wish can't be removed or reworded, and the limits on a family's size.
- Accounts, everything that the page shows, including Mama's totals, "Not in the budget" and which wishes are under "Left out", and that it tells the server rightly what Mama saw. Scenes use it as several people, with stale screens, races, lost replies and crashes.

## The code
Start with src/rows.stet, src/state.stet and src/access.stet. Most other files in src/ export what the screens in site/src/ call, and share/ has what both sides use. src/proofs/ has lemmas, which you needn't read to see what's claimed.

The page uses Stet's look, data_table, sortable, dialog, menus, tabs, toasts, tooltips and icons. It leaves out combobox, since children browse all of Mama's things, with their sizes, and don't pick one by name. It also leaves out data_table's grid, whose cells open for editing by a key or a double click. Prices are plain fields in the table, so that one tap brings up a phone's keypad.

## Putting it online
Stet's pages are experimental, and `stet doc KNOWN.pages` lists their known bugs.

**One family can slow the others.** Anyone may sign up, and there's no quota. Saves are made one at a time, and a family that's built to be slow, with hundreds of purchases, takes up to half a second to share out, while every other family's saves wait. Sent boxes also stay in memory, however many there are.

For a hosting service, run `stet release --verify --target x86_64-linux-gnu` and then `stet deploy docker`, which adds a Dockerfile and out/backup. Ship everything in out/, and give it these settings. `stet doc DEPLOY BACKUPS` has the rest.
- HOST=0.0.0.0 serves other machines, and PORT is 8080 by default. HOSTS lists the names that people call it by, separated by commas, such as notes.example.com or a router's nas.lan or nas.fritz.box. The server refuses any other, apart from an address or a local name such as localhost.
- STET_BEHIND_PROXY=https says that a proxy in front of it handles TLS. With no proxy, as on a local network, set it to `none`. Passwords and cookies then travel unencrypted.
- DATA is the folder that it saves in, which has to be on a disk that lasts. After the first start, set DATA_THERE=1, so that it won't start empty if that disk is missing. Back it up with `out/backup --from FOLDER --to NEW_FOLDER`, and never with cp.
- SMTP is the mail relay's HOST:PORT, and SMTP_LOGIN is user:password@HOST if it needs a login. MAIL_FROM is the sender's address, and SITE_URL is where a mail's links lead. A built server starts without these, but nobody can join until they're set. To print the mail instead, on your own machine, set SMTP=log.
