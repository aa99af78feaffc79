# Reviews

## 2027-01-09, at 23d0dbf

Two bugs, both in the page. I found none in the server, and nothing that breaks a rule of SPEC.md.

### What I tried
- On the built server: strangers and visitors, moves that are off the grid or out of turn, eight put-backs and nine moves at once, a kill after taking down and after printing, another club's cursor in a gallery of 190, a full press of the largest pictures, and closing that club.
- In Chromium, against that server: a game played from a pin, reloads in a turn, a trial and the designer, drags off the block, the keys, and a server that stalls.
- In scenes: Back and Forward past a new layer, questions that are open while a pin or a member changes, Escape and a held Enter at a question, 50 reminders through a restart, odd text in a download, joining when already invited, and phones from 320 wide.

### Bugs
**1. After a pin is used or copied, Undo skips the ticks that it replaced, and they're lost.**
- Input: on the Night owl, Cy pins the ticket's good trial. On his turn, Bo ticks row 16, column 1, and then ticks row 10, column 8 with Patch, for 89 ticks. He presses "Use the first step", and has the pin's 18. He presses Undo.
- Right answer: his 89 ticks. Undo takes back the last change to the ticks, as it does after Clear, and after an example replaces the host's picture. Even if using a step can't be undone, Undo shouldn't take back his patch too.
- What it did: it showed 1 tick. Redo gave the pin's 18 and was then disabled, so neither leads to the 89.
- A trial does the same. Bo adds a step in Marigold, ticks three cells one by one, copies the rash trial's pin and presses Undo. He gets two of his three ticks with the pin's Umber, which is a step that nobody made.

**2. What the host draws while "Start the print" is waiting is erased.**
- Input: Ann chooses the Sailboat, gives it a title, and presses "Start the print" while she's offline or the server has stalled for some seconds. The drawing board still works, so she chooses the Toadstool and colors four more cells. The server then answers.
- Right answer: the print has the Sailboat, and her later picture is still in the designer, or else the board takes no changes while it waits. NOTES.md says that a host's unfinished picture is kept on their device, and this one was never started.
- What it did: it started the Sailboat and blanked the designer, with Undo disabled. Her later work is in neither place.

### For the owner to decide
I saw each of these. They keep to NOTES.md, but could hurt someone.
- **One press loses a whole trial.** "Start afresh" and "Copy into your trial" don't ask, and a three-step trial can't be got back after either. A trial also goes with no notice when someone else prints, even if they print exactly its first step.
- **A host can hand the club to a disabled account.** The relay doesn't show who is disabled, and the question gives no warning. Until that account is enabled, nobody can start a print, join or take the club back.
- **A former host's link still works.** Handing over doesn't replace it, so Ann let Di in after she had made Bo the host.
- **A host can delete everyone's gallery.** They remove each member and then close the club, and nobody else is asked.
- **A pin can return after its author has moved on.** The host takes down Cy's pin. Cy pins another, and takes that down himself. Within the ten minutes, the host can still put the first one back, in Cy's name.
- **A pin that's down stays on the disk.** Its note was still saved three days later, after its author had left the club.

## 2027-01-09, at 95d1f7d

Three more bugs, all in the page, and none of them loses saved work. I found none in the server, and nothing that breaks a rule of SPEC.md's second paragraph. The code hasn't changed since the review above, so its two bugs are still open.

### What I tried
I kept to what that review left out.
- In Chromium, against the built server: the designer's paints, sizes and color picker, a first player who leaves while chosen, a member who joins during a drag of the relay, and two renames at once. Also nine tabs, Back from another site, double presses, a slow first load, 40 seconds offline, plain HTTP on a local network, dark and high-contrast modes, and a phone on its side.
- Accounts: a session that ends in a turn, with the same or another member signing in, a reload while joining, joining with a taken address, and inviting twice or withdrawing.
- Reminders, in real time through a mail relay: odd titles, a full mailbox among good ones, 6,000 passes and a restart. Each good address got one mail for each waiting turn. I didn't wait for the full mailbox's retry.
- Upgrades from dc6408b and 74f4739, with data and open tabs, and going back again.
- Not tried: `stet deploy docker` and out/backup, which need a tool that this machine lacks.

### Bugs
**1. After the host picks "Any color", their first press paints the color from before.**
- Input: in desktop Chromium, Ann opens a new print and chooses Patch. She opens "Any color" and moves the picker to a pale mint, #80ffbf. With the picker still open, she presses a cell of the blank board. That also closes the picker.
- Right answer: the board is mint, since the swatch is mint and is marked as chosen.
- What it did: all 144 cells went dark green, #3c785a, which the swatch had before. A second press gave mint. With Cell, a drag along six cells left the first in the old color and five in the new. If the two colors are near, that's easy to miss, and a target can't be mended once its print has begun. Closing the picker with Enter first gave the right color.

**2. In high-contrast mode, the drawing board and the block are blank.**
- Input: turn on forced colors, as a Windows contrast theme does. I used Chromium's emulation of it. Ann chooses the Sailboat in the designer. On another print, Cy opens his turn after a layer that carved a cell.
- Right answer: Ann sees the picture that she's coloring. Cy sees the target on the block, as the sentence under it says, and which cells are carved. The previews on the same screen do keep their colors.
- What it did: every cell of both grids was white. Ann's picture was nowhere on the screen, and the layers' paints and the inks had no color until chosen. Cy's carved cell looked like all the others. Ticks and crosses still showed.

**3. The paint that's marked as chosen isn't always the one that's put down.**
- Input: Ann chooses the Sunset and its "4 layers" paint, and then the Sailboat, which has three inks. "3 layers" is now marked as chosen. She colors row 1, column 1. She presses "3 layers", and colors row 1, column 2. Both match the mast. She then adds Rose as a fourth ink.
- Right answer: both cells still match the mast, since she colored each with "3 layers" marked.
- What it did: the first went from blue to purple, #605586, which is four layers. The second and the mast stayed blue, #395ea0.

### For the owner to decide
I saw each of these. The first two are gaps that NOTES.md or README.md names.
- **A member can pass their layer off as someone else's.** Cy printed a layer that left 136 cells stuck, and changed his name to Bo's. The print then said that Bo had carved them, even after Cy left. The relay showed two Bos, and the question before removing one gives only the name.
- **A leaver needs no second mailbox to get back in.** Cy left, and his account was refused the link. He made another as cy+2@example.com, under his old name, and the same link let him in. Many mail services deliver that address to cy@example.com.
- **One press can lose the host's picture.** An example replaces it with no question, and Undo is gone after a reload or a look at the club's screen. Going from 16 cells a side to 8 and back also drops its detail, with no warning.
- **On a large phone on its side, the header covers the preview's top row.** At 844 by 390, it hides 5 of the preview's 66 pixels once the block is scrolled.
