# One Block, Many Colors

A relay printmaking game for clubs. The host colors a small grid as the target and chooses a few translucent inks. Members take turns to carve more from the same block and print another ink over all the earlier ones. The app shows the layered print, its likeness to the target, and the carved cells that are stuck at the wrong color.

    stet run --watch    # serves it at http://127.0.0.1:8081, and needs Node 22.15 or later
    stet test           # runs the tests
    stet prove          # proves the claims

It needs no settings and no data. Create an account with the code that `stet run` prints in place of mailing it, found a club, and start a print from one of the examples. You can play alone, or send others the club's invitation link. NOTES.md has the rules, and who may do what.

## How a print is scored
A cell that's the right color scores 100. Any other scores 100 less the most that its red, green or blue is off by, and at least 0. The likeness is the average, rounded down. The host's paints are the colors that their inks make in one order, so a picture that uses only those can be printed exactly. The club isn't told that order.

## What's proved
For every mutation, and also checked as each change is saved (src/rules.stet):
- A new layer leaves bare every cell that was carved for the layer under it.
- Printed layers are never changed, reordered or taken off. A print that has any is only deleted with its club.
- Only the member whose turn it is adds a layer. It's one layer, in their own name, in one of the print's inks that hasn't been used.
- Only its player or the host can end a turn, until it has waited two days.
- A print's target and inks never change, and a finished print never changes at all.
- Only a club's members change its prints, and only its host starts or deletes one.
- Nobody is put in a club by someone else. All that anyone but its host can do to the club itself is join or leave.

For the functions that decide:
- A move is accepted exactly when it's that player's turn, it names the current turn, its ink is one of those left and its cuts are on the grid. Its layer is then the block as it stood, less those cuts (`Print.play`).
- A carved cell keeps its color through any number of later layers, and a cell that's still on the block takes the ink (share/press.stet).
- The likeness is 100% exactly when every cell matches, and the stuck cells are exactly the carved ones that don't (share/scoring.stet).
- `access.membership` only lets in someone who is in that club. The compiler checks that nothing else can open a saved club or print, apart from the rules, the invitation link's lookup and the reminder's.

## What's only tested
- Who gets the next turn, when a print ends, and the reminder mail.
- That joining takes the current link, that only the host is sent it, and that no reply tells an outsider what a club is printing.
- How inks mix, which colors match, any likeness below 100%, the best that's possible, and that the scoring is given the right picture and block.
- Two people acting at once, lost replies, and a crash or a failing disk while a layer is saved.
- Accounts, and everything that the page shows and does.

That a club's host is in it, that nobody is in it twice, and that each turn is with a member are checked as each change is saved, and aren't proved.

## The code
- share/ is the game's arithmetic, which the page and the server both use.
- src/ is the server. Start with state.stet, rules.stet and access.stet. Its .tests files play scenes with several people, through the real page.
- site/ is the page, which starts in site/src/app.stet.

The page uses Stet's look, dialogs, menus, toasts, tooltips, shortcuts, sortable lists and undo. The carving grid takes its arrow keys from extra/data_table, but isn't drawn by that package's `grid`, which edits rows of records as text. extra/zoomable is left out too, since it pans by the same drag that carves, and a picture is at most 16 cells wide.

Anyone can create an account, by a code that's mailed to them. The site's staff can invite and disable members, and its admins give roles and can demote or disable each other. Neither role gives a way into a club.

## Putting it online
For a hosting service, run `stet release --verify --target x86_64-linux-gnu` and then `stet deploy docker`, which adds a Dockerfile and out/backup. Ship everything in out/, and give it these settings. `stet doc DEPLOY BACKUPS` has the rest.
- HOST=0.0.0.0 serves other machines, and PORT is 8080 by default. HOSTS lists the names that people call it by, separated by commas, such as notes.example.com or a router's nas.lan or nas.fritz.box. The server refuses any other, apart from an address or a local name such as localhost.
- STET_BEHIND_PROXY=https says that a proxy in front of it handles TLS. With no proxy, as on a local network, set it to `none`. Passwords and cookies then travel unencrypted.
- DATA is the folder that it saves in, which has to be on a disk that lasts. After the first start, set DATA_THERE=1, so that it won't start empty if that disk is missing. Back it up with `out/backup --from FOLDER --to NEW_FOLDER`, and never with cp.
- ADMIN_EMAIL and ADMIN_PASSWORD add an admin. Use an address that's yours, since its mail can reset the password. If no admin can sign in, a new address adds another.
- SMTP is the mail relay's HOST:PORT, and SMTP_LOGIN is user:password@HOST if it needs a login. MAIL_FROM is the sender's address, and SITE_URL is where a mail's links lead.
