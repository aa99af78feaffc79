# Notes

## Open questions
There are none.

## Rules that always hold

### The press
- A cell that has been carved away never takes ink again.
- A printed layer is never changed, moved or taken off. A new one goes on top.
- Only the member whose turn it is can print. They print one layer, in their own name, from the block as it stands, so a screen that's out of date can't print.
- Only the inks that the host chose are printed, and each only once.
- A print's target and inks never change once it has begun, and a finished print never changes at all.
- Starting a print never erases a picture other than the one that was started.
- A print only starts while its club has fewer than 50 on the press.
- A print that has ink on it is only deleted along with its club.
- The turn is always with someone who is in the club, and goes to the next member in the relay. Its number goes up whenever the turn or the block changes.
- A player has two days, from when their turn begins, in which only they or the host can end it.
- A print is finished when its last ink is printed, when nothing is left of the block, or when the host says so, and at no other time.
- The paper, each ink and the way that they mix keep their colors, since a saved layer has only its ink's name.

### Trials and pins
- Nothing that's done with a trial or a pin changes the block, the layers, whose turn it is or its two days.
- Every pin has a step or more, and can be printed from the block as it stands. Printing its steps gives exactly the picture and likeness that it shows.
- A pin is only put up in its author's own name. It keeps its author, note and time of pinning, and its steps only change when a layer is printed.
- A pin stays up until a layer brings it down, its author or the host takes it down, its author replaces it or goes, or the print ends.
- Only the person who took a pin down can put it back, and they can't alter it by doing so.
- A print has 20 pins at most, one for each member. A finished print has none, and nor has anyone who isn't in the club.
- Undo brings back all that was replaced by using a step or copying a pin, and never a mix of old and new.

### Each day's limits
- No account founds more than 20 clubs or starts more than 200 prints in a calendar day by UTC, over all of its clubs. Playing a print again is a start.
- A refused request doesn't count. Discarding a print, closing or handing over a club, and a restart give nothing back.
- Nothing else counts towards the limits or is stopped by them, so reaching one never costs anyone a turn.

### Who may see and do what
| Who | May |
|-|-|
| A visitor | Read how to play, create an account and sign in. |
| Anyone who is signed in | Found a club, and be its host. See a club's name, host and size if its invitation link works for them, and join by that link. |
| A member | See the club, its members' names, its prints and their pins. Print or pass on their own turn. Skip a turn that has waited two days. Build a trial, pin it up, and take their own pin down. Put back the last pin that they took down. Leave. |
| The host | All that a member may. Start a print, play a finished one again, finish one early, and discard one that has no ink on it. Skip any turn. Take down any pin. Rename the club, order the relay, see and replace the invitation link, remove a member, and make another member the host. Close the club. |
| The site's staff and admins | Invite people and disable them. Admins also give roles, and can demote or disable each other. Neither role gives a way into a club. |

- Nobody outside a club sees its prints or pins, or can change anything in it.
- Only the site's staff and admins see email addresses.
- A club always has one host, who is one of its members, and is never handed to a disabled account.
- Nobody is in a club twice, or is put in one by someone else. Newcomers join the end of the relay.
- Only a club's host is ever sent its invitation link. Removing a member replaces it, and nobody who has left or been removed gets back in by a link from before they went. Nobody joins while the host is disabled.
- A club only closes once its host is alone in it, and leaves no prints behind.

## Other rules

### Clubs
- The host plays in the same relay as everyone else.
- Nobody takes over from a host who has stopped coming or been disabled. The club can finish its prints, but can't start more.
- A member whose account is disabled stays in the relay, and their pins stay up, until the host removes them. Nothing shows that they're disabled, but a host who tries to hand them the club is told so.
- If someone leaves or is removed on their turn, it goes to the next member. Their layers stay, in their name.
- An invitation link is refused, as if it had been replaced, to an account that left while it was current, and to everyone while the host is disabled. A leaver can come back by a newer link, and the same link works again once the host is enabled. Its code is in its path, which this server doesn't log, though a proxy might.
- The only mail about a game is one reminder, when a player's turn has waited 15 minutes. They can turn that off.
- The studio shows up to 50 of the prints on a person's presses, starting with those that wait for them. A club's screen has all of its own.
- A refusal for a day's limit names the limit and says when it lifts, and the host keeps their unfinished picture.

### Starting a print
- A picture is a square of 4 to 16 cells a side, isn't all bare paper, and has 2 to 5 different inks. The page offers 8, 12 and 16. A title has up to 60 characters.
- A host's unfinished picture is kept on their device, is the same in each of their tabs, and outlasts a sign-out. No other account is shown it.
- A press or a drag puts down the paint that's marked as chosen. For "Any color", that's what its swatch shows, however the picker is closed.
- A print has the picture and inks as they were when the host pressed "Start the print". The page then goes to the print, and blanks the designer unless its picture or inks are different by then, from work in any tab. If the device couldn't store that later work, the page stays in the designer and says that the print has started.
- A print that's played again begins with the member after its last printer.

### Turns and trials
- The player chooses the next ink from those that haven't been printed yet, and needn't carve anything. A layer's note, or a pin's, has up to 200 characters.
- A pass or a skip is refused if the relay has changed, and the turn would go to someone other than the question named.
- Wherever a turn or a step is previewed, and in the question before printing, a warning counts the cells that are the right color now and wouldn't be after this ink. The layer can still be printed.
- A trial is built on a print that's on the press. Each step follows a real layer's rules, and none follows once the inks or the block are used up. The last step is the one that's being worked on, and taking it back returns to the one before.
- A player's ticks, ink and note are kept in their tab, and so are a trial and its note, separately. They last through a reload or a pass, until the block changes, the tab is closed or the member signs out. No other tab or account is shown them. If the turn is taken from a page that's still open, a notice may quote the note until it's dismissed. A tab also remembers whether it was showing the press or the trial.
- Using the first step of a pin or a trial replaces the player's ticks and ink, and copying a pin replaces the steps of the member's trial. The note stays, and later changes to the pin make no difference.
- The press and the trial each have their own Undo, which lasts through a look at the other or a pass, until a layer is printed or the print's screen is left or reloaded. It never changes a note.
  - A stroke or Clear is one change, to the ticks alone. Choosing an ink isn't a change.
  - Using a first step is one change, and so is copying a pin, even into an empty trial.
  - Adding a step, taking one back and starting afresh aren't changes. They end Redo, and Undo then goes straight to the trial that the last copied pin replaced, if there is one.

### Pins
- Pinning again replaces a member's pin, and counts as a new time of pinning. It's allowed on a print that has 20.
- Pinning is refused if a layer has been printed since the member saw the block. A pass or a skip doesn't matter.
- Pins are listed by their final likeness in whole percents, highest first, and among equals the earliest pinned first. If there are any, a link beside the tabs at the top of the print gives their number and their highest likeness.
- When a layer is printed, a pin whose first step has that ink loses that step, and all other pins come down. The cuts of that step that weren't made move to its next one, and carved cells drop out. Steps after one that now uses up the block go, and a pin with no steps left comes down.
- Taking a pin down asks first, and is refused if its author has replaced it since.
- For ten minutes by the server's clock, whoever took a pin down can put it back in its old place, without being asked first. The offer is for the last that they took down on that print, is used up by putting it back, and outlasts a reload, a restart or a new host.
  - While it's down, the pin follows each layer as if it had stayed up, and nobody is sent its note or steps. It stays saved until its ten minutes are up and another pin is taken down there, or the print ends.
  - It can't be put back if a layer would have brought it down, while its author has another up or isn't in the club, while the print has 20, or once the print is finished. The offer isn't shown then, and a request says why without using the offer up.

### Screens
- On a phone, the preview and its likeness stay in view while cells are ticked, in a turn and in a trial.
- With forced colors on, as in a contrast theme, cells and their marks, paints, inks and pictures look as they usually do. Text and buttons follow the theme, and the chosen paint and inks have its highlight.
