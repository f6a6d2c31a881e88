# Room in Mama's Box

A mother working abroad takes her family's orders for the next balikbayan box. She lists what she can buy and keeps some room for surprises. Her children rank their wishes, and the box fills itself: the next wish that fits goes to whoever has used the least space. She ticks off what she buys and closes the box, and the other wishes carry over. NOTES.md has the rules and the open questions.

    stet run --watch      # serves it at http://127.0.0.1:8081, and prints the mail that it would send
    stet test --scripts   # runs the tests, which need Node 22.15 or later, Chromium and Python 3
    stet prove            # proves the claims

Create an account with the code that's printed, choose "I'm Mama", and send your children the link on the Family screen. To try it alone, start with the usual pasalubong under Things, and add a few little ones, whose lists Mama keeps. One server holds many families, and has no admin.

## What's proved
For every mutation (src/state.stet and src/rules.stet):
- What's chosen, with the room kept for surprises, never takes more than the box's space.
- No change to a wish list takes a purchase out of the box. Only Mama ticks or unticks one.
- Changing only a note, a name, a kind or the closing day moves nothing into or out of the box. Nor does a tick, or saving something unchanged.
- Only a child edits their own list, and only Mama a little one's. She can remove a child, and their list with them.
- Closing sends exactly the wishes that were bought. It takes no other wish off a list, and a sent box's gifts never change.
- Only Mama changes her things, her surprises or the box's size. Only she adds a child, who has to have asked unless they're a little one.

For single functions:
- Given the wishes in order, each turn goes to the child who has used the least space, among those with a wish that fits, and they get their highest such wish, bought or not. If those turns include every purchase, that's exactly the box. Only a purchase ever goes in out of turn, and nothing that would still fit is left out (src/packing.stet).
- Ticking something off moves nothing in the box (src/shopping.stet).
- Each of today's eight queries gives a child the same answer, whatever the surprises are (src/secrecy.stet). That mutations give nothing away is only tested, and timing isn't covered.

## What's only tested
- Gathering the wishes, with each purchase at its place and size, which purchases go first when the turns leave some out, and that the box is shared out again when it should be. src/sharing_model.tests compares those with sharing by hand.
- Rotating the ties, and that new words reach the shopping list.
- That the surprises fit in their room, which is also checked on every save, and that those which weren't bought carry over.
- That closing crosses the sent wishes off, that families can't see one another, that nobody is in two, and the limits on a family's size.
- Accounts, and everything that the page shows. Scenes use it as several people, with stale screens, races, lost replies and crashes.

## The code
Start with src/rows.stet, src/state.stet and src/access.stet. The other files in src/ export what the screens in site/src/ call, and share/ has what both sides use.

The page uses Stet's look, data_table, sortable, dialog, menus, tabs, toasts, tooltips and icons. It leaves out combobox, since children browse all of Mama's things, with their sizes, and don't pick one by name.

## Putting it online
Stet's pages are experimental, and `stet doc KNOWN.pages` lists their known bugs.

For a hosting service, run `stet release --verify --target x86_64-linux-gnu` and then `stet deploy docker`, which adds a Dockerfile and out/backup. Ship everything in out/, and give it these settings. `stet doc DEPLOY BACKUPS` has the rest.
- HOST=0.0.0.0 serves other machines, and PORT is 8080 by default. HOSTS lists the names that people call it by, separated by commas, such as notes.example.com or a router's nas.lan or nas.fritz.box. The server refuses any other, apart from an address or a local name such as localhost.
- STET_BEHIND_PROXY=https says that a proxy in front of it handles TLS. With no proxy, as on a local network, set it to `none`. Passwords and cookies then travel unencrypted.
- DATA is the folder that it saves in, which has to be on a disk that lasts. After the first start, set DATA_THERE=1, so that it won't start empty if that disk is missing. Back it up with `out/backup --from FOLDER --to NEW_FOLDER`, and never with cp.
- SMTP is the mail relay's HOST:PORT, and SMTP_LOGIN is user:password@HOST if it needs a login. MAIL_FROM is the sender's address, and SITE_URL is where a mail's links lead. A built server starts without these, but nobody can join until they're set. To print the mail instead, on your own machine, set SMTP=log.
