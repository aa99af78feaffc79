# Reviews

## 2027-01-09, at 23d0dbf

Two bugs, both in the page. I found none in the server, and nothing that breaks a rule of SPEC.md.

### What I tried
- On the built server: strangers and visitors, moves that are off the grid or out of turn, eight put-backs and nine moves at once, a kill after taking down and after printing, another club's cursor in a gallery of 190, a full press of the largest pictures, and closing that club.
- In Chromium, against that server: a game played from a pin, reloads in a turn, a trial and the designer, drags off the block, the keys, and a server that stalls.
- In scenes: Back and Forward past a new layer, questions that are open while a pin or a member changes, Escape and a held Enter at a question, 50 reminders through a restart, odd text in a download, joining when already invited, and phones from 320 wide.

### Bugs
**1. After a pin is used or copied, Undo skips the ticks that it replaced, and they're lost.**
- Input: on the Night owl, Cy pins the ticket's good trial. On his turn, Bo ticks row 16, column 1, and then ticks row 10, column 8 with Patch, for 89 ticks. He presses "Use the first step", and has the pin's 18. He presses Undo.
- Right answer: his 89 ticks. Undo takes back the last change to the ticks, as it does after Clear, and after an example replaces the host's picture. Even if using a step can't be undone, Undo shouldn't take back his patch too.
- What it did: it showed 1 tick. Redo gave the pin's 18 and was then disabled, so neither leads to the 89.
- A trial does the same. Bo adds a step in Marigold, ticks three cells one by one, copies the rash trial's pin and presses Undo. He gets two of his three ticks with the pin's Umber, which is a step that nobody made.

**2. What the host draws while "Start the print" is waiting is erased.**
- Input: Ann chooses the Sailboat, gives it a title, and presses "Start the print" while she's offline or the server has stalled for some seconds. The drawing board still works, so she chooses the Toadstool and colors four more cells. The server then answers.
- Right answer: the print has the Sailboat, and her later picture is still in the designer, or else the board takes no changes while it waits. NOTES.md says that a host's unfinished picture is kept on their device, and this one was never started.
- What it did: it started the Sailboat and blanked the designer, with Undo disabled. Her later work is in neither place.

### For the owner to decide
I saw each of these. They keep to NOTES.md, but could hurt someone.
- **One press loses a whole trial.** "Start afresh" and "Copy into your trial" don't ask, and a three-step trial can't be got back after either. A trial also goes with no notice when someone else prints, even if they print exactly its first step.
- **A host can hand the club to a disabled account.** The relay doesn't show who is disabled, and the question gives no warning. Until that account is enabled, nobody can start a print, join or take the club back.
- **A former host's link still works.** Handing over doesn't replace it, so Ann let Di in after she had made Bo the host.
- **A host can delete everyone's gallery.** They remove each member and then close the club, and nobody else is asked.
- **A pin can return after its author has moved on.** The host takes down Cy's pin. Cy pins another, and takes that down himself. Within the ten minutes, the host can still put the first one back, in Cy's name.
- **A pin that's down stays on the disk.** Its note was still saved three days later, after its author had left the club.
