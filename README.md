# One Block, Many Colors

This is a relay printmaking game for clubs, played in a browser. The host colors a small grid as the target and chooses a few translucent inks. Members then take turns to carve more from the same block and print another ink over all the earlier ones. A carved cell keeps the color that it has, so the club has to work out which cells to carve when, and in what order to print. Between turns, any member can try the remaining inks in a private trial, and pin it up for the others to follow.

NOTES.md has the full rules, and says who may do what.

## Make a print
You need Stet, and Node 22.15 or later. There's nothing to set up first.

    stet run --watch

1. Open http://127.0.0.1:8081 and press "Create an account". The terminal shows the code that would be mailed to you.
2. Type a name for your club, and press "Found a club".
3. Press "New print", and choose the Sailboat from the examples. Give it the title `Fish & <Chips>`, and press "Start the print".
4. You're alone in the club, so every turn is yours. For each row below, choose "Patch", which ticks a whole area of one color. Tick the cells, counting from the top left, and choose the ink. Then press "Print in …" and "Carve and print".

| Turn | Tick | Ink | Cells carved | Likeness |
|-|-|-|-|-|
| 1 | Row 2, column 4 and row 3, column 6 | Sky | 9 | 16% → 54% |
| 2 | Row 1, column 1 and row 1, column 8 | Teal | 26 | 54% → 85% |
| 3 | Row 8, column 1 | Violet | 14 | 85% → 100% |

The page now says "A perfect print", and "Download" saves it as an SVG. To play with others, send them the invitation link from your club's screen.

### How it's scored
A cell is the right color if its red, green and blue are each within 12 of the target's, out of 255, and it then scores 100. Any other cell scores 100 less the most that one of them is off by, and at least 0. The likeness is the average, rounded down. A cell that's carved at the wrong color is *stuck*.

The host's paints are the colors that their inks make in one order, so a picture that uses only those can be printed exactly. The club isn't told that order.

## What's proved
`stet prove` proves these for every input. The proofs take Stet's store and sign-in library at their word, and say nothing of a request that panics, which saves nothing.

No request can break the brief's three rules:
1. **A cell that has been carved away never takes ink again.** It keeps its color through any number of later layers.
2. **Printed layers never change order.** Nor are they altered or taken off, and a print that has any is only deleted with its club.
3. **Only the member whose turn it is can print, and only from the block as it stands.** The layer is saved in their name, and is that block less the cuts that they sent. A move from a screen that's out of date is refused.

Nor can any break the other rules about what's saved (src/rules.stet):
- Only the host's inks are printed, each once. A print's target and inks never change, and a finished print never changes at all. It ends when the inks or the block are used up, or when the host says so.
- The turn is always with a member, and goes to the next in the relay. For two days, only its player or the host can end it.
- Only a club's members change its prints, and only its host starts or deletes one. All that anyone else can do to the club itself is join or leave. Nobody is put in a club by someone else, or is in it twice. A club always has its host, is never handed to a disabled account, and only closes once its host is alone.
- Removing a member replaces the invitation link, and someone who leaves can't join again until it's replaced. Nobody joins while the host is disabled.
- No account founds more than 20 clubs or starts more than 200 prints in a day, and no print starts while its club's press is full.
- A print has 20 pins at most, one for each author, and a finished print has none. Nobody pins in another's name, and another's pin only changes when a layer is printed, and then only in its steps. Unless a layer is printed or the print ends, only its author or the host takes a pin down. Only whoever did that can put it back, within ten minutes, and they can't alter it.

These are proved too:
- **The server accepts what it should.** A move, a skip, an early end, an invitation, a handover and each request about a pin are accepted exactly when their conditions are met (src/turn_claims.stet, src/pin_claims.stet, src/invitations.stet, src/relay.stet). A request about a pin changes nothing in that print but its pins, and no other print, club or day's count.
- **The arithmetic is right.** The picture that's worked out for a print is the one that its layers make, and its likeness and stuck cells are as described above (share/). A print's screen is sent the saved design, each layer's ink and cuts, and each pin's steps and likeness, with the best pin first.
- **A pin keeps its promise.** If its steps are played as turns, the press accepts each, and the print ends with the picture that's worked out for the pin (src/pin_promise.stet).
- **Outsiders are turned away.** An outsider who asks for a club, its lists or one of its prints gets just what they would if it didn't exist. The reply for a club's screen only depends on the invitation code for its host, and the compiler checks that no other query or mutation can send or print that code (src/privacy.stet, src/main.stet).
- **The page asks first.** It only prints, skips, ends a print, takes down a pin, leaves, removes a member, hands over or closes a club, or replaces its link after a yes in a dialog (site/src/app.stet).
- **Undo restores replaced work.** Straight after a turn's or a trial's steps are replaced, Undo brings back every tick and ink, and Redo replaces them again (site/src/work.stet).

## What's checked as it runs
The rules about what's saved are also checked as each change is saved. A few more are checked in that way, and aren't proved. Each pin's author is in the club, a closed club leaves no prints behind, and a new invitation link differs from the last. Only staff set someone else's name, and each person decides about their own mail.

The proofs don't cover data that another release saved, so the server checks its clubs, turns and pins when it starts.

## What's only tested
`stet test` runs the tests, and with `--scripts` those in test/ too. Most are scenes, in which several people use the real page and server.

- **Everything that the page shows, keeps and sends** is only tested, apart from its asking first and that one Undo. That includes its drawings, the names and notes beside layers and pins, what its questions say, the designer, trials and phones. Strokes, Undo and what a tab keeps are compared with plain models on generated input.
- **The other requests** are founding, renaming, leaving, removing, reordering, closing, starting a print and playing one again. Tests show that they're accepted when they should be and do what was asked. The words of every refusal are only tested too. src/club_model.tests plays generated games against a plain model of a club, though it doesn't reach 20 pins.
- **Some details of pins** are only tested: that printing a layer carries each pin on as NOTES.md says, the order of pins that are equally good, that one that's put back has its old place, and that the offer to put it back is there whenever it would be accepted.
- **The colors** of the paper and the inks, how they mix, and the best likeness that's possible are only tested.
- **Lists, mail and accounts** are only tested: which prints are in each list, that a press is full at 50, when a reminder is sent and to whom, and signing in.
- **The rest of privacy** is only tested: that no other reply tells an outsider what a club is printing, that no member is sent someone's email address, that an invitation's preview is handed the current clubs and accounts, and that a new link differs from all the earlier ones. test/leaks.sh shows that the compiler does refuse an export that would give a member the link.
- **Bad luck** is simulated, with two people acting at once, a question that's open while the turn moves, lost replies, and a crash or a failing disk.
- **That each rule about saved data refuses what it should** is tested by breaking it on purpose, in src/state.tests.
- **A contrast theme and the color picker** are tried in Chromium alone, by test/contrast.mjs and test/paints.mjs.

## Limits
- A trial that isn't pinned goes when a layer is printed, and "Start afresh" can't be undone.
- An example or a smaller size replaces the host's picture, and Undo doesn't outlast a reload.
- A former host's link works until it's replaced.
- A host can remove everyone and close the club, gallery and all.
- A member can take another's name, and their layers then show it.
- A pin that's down can stay on the disk, and can be put back after its author has pinned and taken down another.
- The app can't recognize a second account, so someone who has left can still join by the old link under another address, until the host replaces it.
- The limits on each day's clubs and prints are for one account, so someone with many could fill the server. To stop strangers from making accounts, set `anyone_may_join` to false in share/joining.stet. Staff then invite people.

## The code
share/ is the game's arithmetic, which the page and the server both use. src/ is the server, and is best begun at state.stet, rules.stet and access.stet. site/ is the page, which starts in site/src/app.stet. AGENTS.md says where a change goes.

The page uses Stet's look, dialogs, menus, tabs, toasts, tooltips, shortcuts, sortable lists and undo. The carving grid takes its arrow keys from extra/data_table, but isn't drawn by that package's `grid`, which edits rows of records as text. extra/zoomable is left out too, since it pans by the same drag that carves, and a picture is at most 16 cells wide. The offer to put a pin back isn't a toast, since it belongs in the list of pins and has to outlast a reload.

## Putting it online
For a hosting service, run `stet release --verify --target x86_64-linux-gnu` and then `stet deploy docker`, which adds a Dockerfile and out/backup. Ship everything in out/, and give it these settings. `stet doc DEPLOY BACKUPS` has the rest.
- HOST=0.0.0.0 serves other machines, and PORT is 8080 by default. HOSTS lists the names that people call it by, separated by commas, such as notes.example.com or a router's nas.lan or nas.fritz.box. The server refuses any other, apart from an address or a local name such as localhost.
- STET_BEHIND_PROXY=https says that a proxy in front of it handles TLS. With no proxy, as on a local network, set it to `none`. Passwords and cookies then travel unencrypted.
- DATA is the folder that it saves in, which has to be on a disk that lasts. After the first start, set DATA_THERE=1, so that it won't start empty if that disk is missing. Back it up with `out/backup --from FOLDER --to NEW_FOLDER`, and never with cp.
- ADMIN_EMAIL and ADMIN_PASSWORD add an admin. Use an address that's yours, since its mail can reset the password. If no admin can sign in, a new address adds another.
- SMTP is the mail relay's HOST:PORT, and SMTP_LOGIN is user:password@HOST if it needs a login. MAIL_FROM is the sender's address, and SITE_URL is where a mail's links lead.

Take a backup before each upgrade. A release from before pins could be put back can't open the data that this one saves.
