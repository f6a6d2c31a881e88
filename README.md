# Room in Mama's Box

This web app helps a mother working abroad fill the next balikbayan box, the large carton of gifts that she ships home. She lists what she can buy and keeps some room for surprises. Her children rank their wishes, and the next wish that fits goes to whoever has used the least space, within any budget that she sets. She ticks off what she buys and closes the box, and the other wishes carry over. NOTES.md has the rules.

## Send a first box
Start the server from this folder, and open http://127.0.0.1:8081.

    stet run --watch

1. Choose "Create an account". The server prints your code in the terminal, in place of mailing it. Under "I'm Mama", name your family and start it.
2. On Things, choose "Start with the usual pasalubong".
3. On Family, add two little ones, Ana and Jun. Mama keeps a little one's list, while an older child joins with the code on this screen and keeps their own.
4. Under each one's "Wishes", wish for Rubber shoes and Jeans for Ana, and a Basketball and a Teddy bear for Jun.
5. On Box, choose "Set up the box", and give it 35 liters, with 5 for surprises. Ana gets 14 L, and so does Jun, whose card says "For another box: Teddy bear".
6. On Shopping, tick the Rubber shoes and the Basketball. It says "2 of 3 bought for box 1".
7. Press "Close the box". It says "It goes with the 2 things that you've ticked off, and 2 wishes will carry over to the next box." Press "Tape it shut".

Sent now shows box 1 with those two gifts, and box 2 holds the Teddy bear and the Jeans.

## What's proved
`stet prove` proves these for every input. All but the last are about the server. A *purchase* is a wish that Mama has bought.
- **The box never overflows,** counting the room for surprises, and the app never plans to spend past a limit. What Mama has already bought can go over one.
- **The sharing is fair.** No wish that she can get is left out if it would still fit, and each gift that's still to buy had its turn. A purchase may go in out of turn. Changing only words, or ticking a wish that's in the box, moves nothing.
- **What's bought stays in** until Mama unticks it. A tick, an untick, a correction or buying a left-out wish changes no purchase but the one that she chose, in the box that she was looking at, and she buys a wish just as she saw it.
- **Closing sends exactly what she saw as bought.** The rest carries over in order, and a closed box never changes.
- **Children edit only their own lists.** Only Mama changes her things, her surprises and the box's settings, or lets a child in.
- **No query tells a child a surprise or an amount,** or tells anyone about another family. Someone who has asked to join learns only the family's name.
- **The page asks first** before it removes a surprise or a child, deletes the family or closes the box.

The proofs have limits.
- They trust Stet's store and sign-in, and say nothing of timing or of a call that panics. A server that refused everything would pass most of them.
- "What she saw" is what her page tells the server.
- Fairness isn't proved of data that an older build saved.
- The proofs of privacy list today's queries and mutations by hand. The compiler stops a new one from reading the surprises, unless it calls one in its own file that already may. Code in src/state.stet could also tell whether a box ever had any.

## What's only tested
`stet test --scripts` runs the tests, which need Node 22.15 or later, Chromium and Python 3. Only they check these:
- Fair requests are accepted and do what was asked, queries show the right rows, and accounts and the limits on a family's size work.
- Each change gives exactly the box that sharing by hand would, including which child starts and which purchases go in first.
- No mutation sends a child an amount, or tells of another family. The second is proved only of one that's given a stranger's id.
- The page shows the right words and totals, fits a phone, and tells the server rightly what Mama saw. It doesn't close a box while her changes are still being saved. Its layout is only tried in Chromium.

## What a child can infer
A child is sent no amount, but sees which gifts were chosen, and money affects that. "Not in the budget" tells them that Mama has set a limit, and that the price is more than what's left under it. By moving wishes and watching what goes in, a child who knows shop prices can narrow a limit down closely, and estimate what's spent on each sibling. Nothing limits how often they try. Gifts that come or go by themselves show that Mama has changed an amount or bought a left-out wish, and a purchase that jumps the turns suggests that money is tight.

They can also tell that the surprises fit their room, and that a box sent with no wishes had one.

## Putting it online
Stet's web pages are experimental. One server holds many families, with no admin and no quota, and anyone may sign up. Saves are made one at a time, so **one family can slow the others.** Sharing out a box of 500 purchases has taken 0.64 seconds. Sent boxes also stay in memory, however many there are.

Run `stet release --verify --target x86_64-linux-gnu` and then `stet deploy docker`, which adds a Dockerfile and out/backup. Neither of those two has been tried. Ship everything in out/, with these settings:
- HOST=0.0.0.0 serves other machines, and PORT is 8080 by default. HOSTS lists the names that people call it by, separated by commas.
- STET_BEHIND_PROXY=https says that a proxy handles TLS. With no proxy, set it to `none`, and passwords then travel unencrypted.
- DATA is the folder that it saves in, on a disk that lasts. After the first start, set DATA_THERE=1, so that it won't start empty if that disk is missing. Back it up with `out/backup --from FOLDER --to NEW_FOLDER`, and never with cp.
- SMTP is the mail relay's HOST:PORT, and SMTP_LOGIN is user:password@HOST if it needs a login. MAIL_FROM is the sender, and SITE_URL is where a mail's links lead. Nobody can join until mail is set up.

## The code
AGENTS.md says where to start. The page uses Stet's look, data_table, sortable, dialog, menus, tabs, toasts, tooltips and icons. It leaves out combobox, since children browse Mama's things and don't pick one by name. It also leaves out data_table's grid, so that one tap on a price brings up a phone's keypad.
