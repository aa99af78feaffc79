# One Block, Many Colors

A relay printmaking game for clubs. The host colors a small grid as the target and chooses a few translucent inks. Members take turns to carve more from the same block and print another ink over all the earlier ones. The app shows the layered print, its likeness to the target, and the carved cells that are stuck at the wrong color. Any member can try the remaining inks in a private trial, and pin it up for the club to follow. Whoever takes a pin down has ten minutes to put it back.

    stet run --watch    # serves it at http://127.0.0.1:8081, and needs Node 22.15 or later
    stet test           # runs the tests, and with --scripts those in test/ too
    stet prove          # proves the claims

It needs no settings and no data. Create an account with the code that `stet run` prints in place of mailing it, found a club, and start a print from one of the examples. You can play alone, or send others the club's invitation link. NOTES.md has the rules, and who may do what.

## What it can't stop
A link stops working for an account that leaves its club. The app can't recognize a second account, so the same person could still join by that link under another address, until the host replaces it.

An account can found 20 clubs and start 200 prints in a day. Someone with many accounts can still save more, and enough of that would fill the server. To stop strangers from making accounts, set `anyone_may_join` to false in share/joining.stet.

## How a print is scored
A cell that's the right color scores 100. Any other scores 100 less the most that its red, green or blue is off by, and at least 0. The likeness is the average, rounded down. The host's paints are the colors that their inks make in one order, so a picture that uses only those can be printed exactly. The club isn't told that order.

## What's proved
The proofs take the store and the sign-in library at their word, and say nothing of a call that panics, which saves nothing. They cover who is saved as a layer's printer or a pin's author. That a screen shows the right name and note beside each is only tested.

**For every request that saves something,** and also checked as each change is saved (src/rules.stet):
- A new layer leaves bare every cell that was carved for the layer under it.
- Printed layers are never changed, reordered or taken off. A print that has any is only deleted with its club.
- Only the member whose turn it is adds a layer. It's one layer, in their own name, in one of the print's inks that hasn't been used.
- While a print is on the press, the turn's number goes up with each new turn or layer.
- A turn goes to the next member in the relay, and its time runs from that moment. Until it has waited two days, only its player or the host can end it.
- A layer finishes a print exactly when it uses up the inks or the block. Without a layer, only the host can finish one.
- A print's target and inks never change, and a finished print never changes at all.
- Only a club's members change its prints, and only its host starts or deletes one. None starts while the club's press is full. That it's full at 50 prints is only tested.
- Nobody is put in a club by someone else. All that anyone but its host can do to the club itself is join the end of the relay, or leave. It only closes once its host is alone.
- Removing a member replaces the invitation link. Someone who leaves can't join again until it's replaced. That a new link differs from the last is checked on every call, and that it differs from all earlier ones is only tested.
- Nobody joins a club while its host is disabled, and no club is handed to a disabled account.
- Each new club or print is counted for the account that made it, on that day in UTC. No count goes down, and none goes past 20 clubs or 200 prints.
- Nobody puts up a pin in someone else's name, or changes the note or the time of another's. Another's steps only change when a layer is printed. Unless a layer is printed or the print ends, only its author or the host takes it down.
- A pin that's down only returns at the request of whoever took it down, within ten minutes, and with its author, note and time of pinning. Its steps too only change when a layer is printed.
- A club's host is in it, nobody is in it twice, and each turn is with a member. A print has 20 pins at most, each by a different author and each printable from the block as it stands, and a finished print has none. These are proved from an empty store onward. Rows that another release saved are checked when the server starts.

**Which requests are accepted** (src/turn_claims.stet, src/pin_claims.stet, src/invitations.stet, src/relay.stet, src/allowance.stet):
- A move is accepted exactly when it's that member's turn, it names the current turn, its ink is one of those left and its cuts are on the grid. The layer that's saved is the block as it stood, less those cuts. With the rule about the turn's number, this is why a screen that's out of date can't print.
- A skip is accepted exactly when it names the current turn, the club has someone else to take it, any member that it names is the next one, and it comes from the player, the host, or any member after two days. Ending a print early is accepted exactly when it comes from the host and names the current turn.
- A pin is accepted exactly when it comes from a member, the print is on the press, it names the current count of layers, its steps follow a layer's rules and fewer than 20 others have pins. It's saved with the note and the steps that were sent, less any cuts that are gone by then. Taking one down is accepted exactly when it's still up and the request is its author's or the host's, and no other member's pin goes.
- A member can put back the last pin that they took down on a print, for less than ten minutes. The print has to be on the press with fewer than 20 pins, the author has to be in the club with no other pin up, and the steps have to be printable still. It's accepted exactly then, every other pin stays, and the offer is used up. That the pin has its old place, and that nothing else ends an offer early, are only tested.
- Pinning, taking down and putting back change nothing about that print but its pins, up or down, and no other print, club or day's count.
- An invitation is shown or accepted exactly when it has the club's current code, the person hasn't left the club since that link was made, and the host's account is enabled. That the preview is handed the current clubs and accounts is only tested.
- Handing a club over is accepted exactly when it comes from the host and names a member whose account isn't disabled, who is then the host. What each refusal says is only tested.
- A day's limits stop none of those requests. They stop an account's next club or print exactly when it has reached 20 or 200. That someone at a limit can still leave a club, and that nothing else wrongly stops a new club or print, are only tested.

**Pictures and scores** (share/):
- A carved cell keeps its color through any number of later layers, and a cell that's still on the block takes the ink.
- Two colors match exactly when no channel is off by more than 12, and the likeness is worked out as above. It's 100% exactly when every cell matches.
- The picture that's worked out for a print is the one that its layers make, and the likeness and the count of right cells are that picture's. The stuck cells are exactly the carved ones that don't match.
- A print's screen is sent the saved design, each layer's ink and cuts, and the turn's number. A card in a list has the picture and likeness of the print that it's made from, and the studio is sent 50 cards at most. That the page passes these on and draws them correctly is only tested.

**Trials and pins** (share/trial.stet, src/print_pins.stet, src/pin_promise.stet):
- If a saved pin's steps are played as turns, the press accepts each, and every cell ends in the color that's worked out for the pin. Each pin that a print's screen is sent has its saved steps and that picture's likeness, and the highest is first. That the page draws that picture, and that the earliest comes first among equals, are only tested.
- What's left of a pin after a layer is worked out like this. If its first step has another ink, nothing is left. If it has that ink, the step goes, its cuts that weren't made move to the next, and carved cells drop out. Later steps only go if the block is used up before them. That printing a layer does just this to each pin, up or down, is only tested.
- A print's screen is only sent an offer to put back the last pin that its own member took down, and for less than ten minutes. That the offer is there whenever it would be accepted, and at no other time, is only tested.
- Clearing a departing member from a club's prints leaves none of their pins up. That it's done whenever someone goes is checked as each change is saved. A pin of theirs that was already down can stay saved, out of sight.
- The warning's count is that of the cells that match the target in one picture and not in the next. That the page gives it the right two pictures is only tested.

**Who sees what** (src/access.stet, src/privacy.stet):
- The compiler checks that only three functions can open a saved club or print, apart from the rules and the store's indexes. The first opens a club for its members, and the second for whomever its link works for. The third gives the reminder a print's title, and only for the member whose turn it is. Only invitations may use the second, and only reminders the third.
- An outsider who asks for a club, its lists or one of its prints gets just what they would if it didn't exist. Pins are saved inside their print, so all of this covers them. That an outsider's attempt to pin, take down or put back is refused in the same words is only tested.
- The compiler checks that no query or mutation, even a new one, can send or print a saved invitation code, other than by way of the reply for a club's screen. That reply doesn't depend on the code, for anyone but the club's host. This doesn't cover a change to src/invitation_code.stet, which holds the code's text, or what other code does with the host's reply, or how long a reply takes.

**The page** (site/src/app.stet) only prints, skips, ends a print, takes down a pin, leaves, removes a member, hands over or closes a club, or replaces its link after a yes in a dialog. Its skips always name a next player. What the dialog says, and the rest of what's then sent, are only tested.

When a turn's or a trial's steps are replaced, an Undo straight afterwards brings back every step's ticks and ink, and Redo replaces them again (site/src/work.stet). That using a step or copying a pin is such a replacement, what Undo does after further work, and how long it lasts are only tested.

## What's checked as each change is saved, and isn't proved
- Each pin's author is in the club.
- A closed club leaves no finished prints behind.
- Only staff set someone else's name, and each person decides about their own mail.

## What's only tested
- That the other requests are accepted when they should be, and do what was asked: founding, renaming, leaving, removing, reordering, starting a print and playing one again. src/club_model.tests plays generated games against a plain model of a club and its pins. The model doesn't reach 20 pins.
- That each rule about saved data refuses what it should (src/state.tests).
- The colors of the paper and the inks, how they mix, and the best likeness that's possible.
- Which prints are in each list, the studio's counts, and when a reminder is mailed and to what address.
- That no other reply tells an outsider what a club is printing, or gives a member someone's email address. The test of addresses names each route, so a new one has to be added to it.
- That the compiler does refuse exports which would give a member the link (test/leaks.sh).
- Two people acting at once, a question that's open while the turn moves, lost replies, and a crash or a failing disk while a layer is saved.
- That a stroke marks just the cells that it passes over, that a host's unfinished picture isn't lost, even while a print is starting, that Undo and Redo agree with a plain model, and that a player's ink and note last as long as their ticks. These are tried on generated input.
- That a trial stays in its tab and changes nothing, what using or copying a pin does, that pins send no mail, the summary of them at the top of a print, and that a phone shows the block and its preview at once.
- That cells, paints and inks keep their colors in a contrast theme (test/contrast.mjs), and that a stroke paints what the color picker shows, open or closed (test/paints.mjs). A scene can't do either, so these drive Chromium against the built server. They use its emulation of forced colors, and no other browser.
- Accounts, and everything else that the page shows and does.

## The code
- share/ is the game's arithmetic, which the page and the server both use.
- src/ is the server. Start with state.stet, rules.stet and access.stet. Its .tests files play scenes with several people, through the real page.
- site/ is the page, which starts in site/src/app.stet.

The page uses Stet's look, dialogs, menus, tabs, toasts, tooltips, shortcuts, sortable lists and undo. The carving grid takes its arrow keys from extra/data_table, but isn't drawn by that package's `grid`, which edits rows of records as text. extra/zoomable is left out too, since it pans by the same drag that carves, and a picture is at most 16 cells wide. The offer to put a pin back isn't a toast, since it belongs in the list of pins and has to outlast a reload.

Anyone can create an account, by a code that's mailed to them. The site's staff can invite and disable members, and its admins give roles and can demote or disable each other. Neither role gives a way into a club.

## Putting it online
For a hosting service, run `stet release --verify --target x86_64-linux-gnu` and then `stet deploy docker`, which adds a Dockerfile and out/backup. Ship everything in out/, and give it these settings. `stet doc DEPLOY BACKUPS` has the rest.
- HOST=0.0.0.0 serves other machines, and PORT is 8080 by default. HOSTS lists the names that people call it by, separated by commas, such as notes.example.com or a router's nas.lan or nas.fritz.box. The server refuses any other, apart from an address or a local name such as localhost.
- STET_BEHIND_PROXY=https says that a proxy in front of it handles TLS. With no proxy, as on a local network, set it to `none`. Passwords and cookies then travel unencrypted.
- DATA is the folder that it saves in, which has to be on a disk that lasts. After the first start, set DATA_THERE=1, so that it won't start empty if that disk is missing. Back it up with `out/backup --from FOLDER --to NEW_FOLDER`, and never with cp.
- ADMIN_EMAIL and ADMIN_PASSWORD add an admin. Use an address that's yours, since its mail can reset the password. If no admin can sign in, a new address adds another.
- SMTP is the mail relay's HOST:PORT, and SMTP_LOGIN is user:password@HOST if it needs a login. MAIL_FROM is the sender's address, and SITE_URL is where a mail's links lead.

Take a backup before each upgrade. A release from before pins could be put back can't open the data that this one saves.
