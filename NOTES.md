# Notes

## Open questions
There are none.

## Rules that always hold

### The press
- A cell that has been carved away never takes ink again.
- A printed layer is never changed, moved or taken off. A new one goes on top.
- Only the member whose turn it is can print. They print one layer, in their own name.
- A layer is printed from the block as it stands. A screen that's out of date can't print.
- Only the inks that the host chose are printed, and each only once.
- A print's target and inks never change once it has begun, and a finished print never changes at all.
- Starting a print never erases a picture other than the one that was started.
- A print only starts while its club has fewer than 50 on the press.
- A print that has ink on it is only deleted along with its club.
- The turn is always with someone who is in the club, and goes to the next member in the relay.
- The turn's number goes up whenever the turn or the block changes.
- A player has two days, from when their turn begins, in which only they or the host can end it.
- A print is finished when its last ink is printed, when nothing is left of the block, or when the host says so, and at no other time.
- The paper, each ink and the way that they mix keep their colors, since a saved layer has only its ink's name.

### Trials and pins
- No trial or pin ever changes the block, the layers, whose turn it is or its two days.
- Every pin has a step or more, and can be printed from the block as it stands. Printing its steps gives exactly the picture and likeness that it shows.
- A pin is only put up in its author's own name, and keeps its author, note and time of pinning.
- Only the person who took a pin down can put it back, and they can't alter it by doing so.
- Putting a pin back never changes the block, the layers, whose turn it is or its two days.
- A pin only changes when a layer is printed. Otherwise it stays until its author or the host takes it down, its author replaces it or goes, or the print ends.
- A print has 20 pins at most, one for each member. A finished print has none, and nor has anyone who isn't in the club.
- Undo brings back all that was replaced by using a step or copying a pin, and never a mix of old and new.

### Each day's limits
- No account founds more than 20 clubs or starts more than 200 prints in a calendar day by UTC, over all of its clubs. Playing a print again is a start.
- A refused request doesn't count. Discarding a print, closing or handing over a club, and a restart give nothing back.
- The limits stop nothing else, so reaching one never costs anyone a turn.

### Who may see and do what
| Who | May |
|-|-|
| A visitor | Read how to play, create an account and sign in. |
| Anyone who is signed in | Found a club, and be its host. See a club's name, host and size if its invitation link works for them, and join by that link. |
| A member | See the club, its members' names, its prints and their pins. Print or pass on their own turn. Skip a turn that has waited two days. Build a trial, pin it up, and take their own pin down. Put back the last pin that they took down. Leave. |
| The host | All that a member may. Start a print, play a finished one again, finish one early, and discard one that has no ink on it. Skip any turn. Take down any pin. Rename the club, order the relay, see and replace the invitation link, remove a member, and make another member the host. Close the club once nobody else is in it. |
| The site's staff and admins | Look after accounts. Their role gives them no way into a club. |

- Nobody outside a club sees its prints or pins, or can change anything in it.
- Nobody but a club's host is ever sent its invitation link.
- Only the site's staff and admins see email addresses.
- A club always has one host, who is one of its members. Nobody is in a club twice.
- Nobody is put in a club by someone else. Newcomers join the end of the relay.
- Nobody who has left a club, or been removed from it, gets back in by a link from before they went.
- Removing a member replaces the invitation link.
- Nobody joins a club while its host is disabled.
- No club is ever handed to a disabled account.
- A club only closes once its host is alone in it, and leaves no prints behind.

## Other rules
- The member whose turn it is chooses the next ink, from those that haven't been printed yet.
- A turn needn't carve anything.
- A color is wrong when its red, green or blue differs from the target's by more than 12 in 255.
- The host plays in the same relay as everyone else.
- Nobody takes over from a host who has stopped coming or been disabled. The club can finish its prints, but can't start more.
- Names may repeat in a club.
- The invitation's code is in its link's path. This server doesn't log it, but a proxy might.
- If someone leaves or is removed on their turn, it goes to the next member. Their layers stay, in their name.
- A pass or a skip is refused if the relay has changed, and the turn would go to someone other than the question named.
- The link that's current when someone leaves stops working for that account alone, which is refused as for a replaced link. They can come back by a newer one. Those who left before the app kept track of this aren't shut out.
- While a club's host is disabled, everyone is refused its link as if it had been replaced, and the members play on. Once the host is enabled, the same link works again.
- A member whose account is disabled stays in the relay until the host removes them. Nothing shows that they're disabled, but a host who tries to hand them the club is told so.
- A player is emailed once when their turn has waited 15 minutes, unless they've turned that off.
- A picture is a square of 4 to 16 cells a side, isn't all bare paper, and has 2 to 5 different inks. The page offers 8, 12 and 16.
- A host's unfinished picture is kept on their device, is the same in each of their tabs, and outlasts a sign-out. No other account is shown it.
- A press or a drag puts down the paint that's marked as chosen. For "Any color", that's what its swatch shows, however the picker is closed.
- A print has the picture and inks as they were when the host pressed "Start the print". The page then goes to the print, and blanks the designer unless its picture or inks are different by then, from work in any tab. If the device couldn't store that later work, the page stays in the designer and says that the print has started.
- A player's ticks, ink and note are kept in their tab, through a reload or a pass, until the block changes, the tab is closed or they sign out. No other tab or account is shown them. If the turn is taken from a page that's still open, a notice may quote the note until it's dismissed.
- Wherever a turn or a step is previewed, and in the question before printing, a warning counts the cells that are the right color now and wouldn't be after this ink. The layer isn't refused, and nobody is told the best order.
- On a phone, the preview and its likeness stay in view while cells are ticked, in a turn and in a trial.
- With forced colors on, as in a contrast theme, cells and their marks, paints, inks and pictures look as they usually do. Text and buttons follow the theme, and the chosen paint and inks have its highlight.
- Any member can build a trial on a print that's on the press. Each step follows a real layer's rules, and none follows once the inks or the block are used up. The last step is the one that's being worked on, and taking it back returns to the one before.
- A trial and its note are separate from a player's ticks, but are kept as long and as privately. So a trial goes when a layer is printed, and only a pin carries on. A tab also remembers whether it was showing the press or the trial.
- A pin's note has up to 200 characters. Pinning again replaces a member's pin, and counts as a new time of pinning. It's allowed on a print that has 20.
- Pinning is refused if a layer has been printed since the member saw the block. A pass or a skip doesn't matter.
- Pins are listed by their final likeness in whole percents, highest first, and among equals the earliest pinned first.
- Copying a pin replaces the steps of the member's own trial, and keeps their note.
- Using the first step of a pin or a trial replaces the player's ticks and ink, and keeps their note. Later changes to the pin leave the ticks alone.
- Using a first step is one change for Undo and Redo, and so is copying a pin, even into an empty trial. Undo brings back the ticks and ink, or the whole trial. A stroke or Clear is a change to the ticks alone, and choosing an ink isn't one. Notes are left alone.
- The press and the trial each have their own Undo. It lasts through a look at the other or a pass, until a layer is printed or the print's screen is left or reloaded.
- Adding a step, taking one back and starting afresh aren't changes for Undo. They end Redo, and Undo then goes straight to the trial that the last copied pin replaced, if there is one.
- When a layer is printed, a pin whose first step has that ink loses that step, and all other pins come down. The cuts of that step that weren't made move to its next one, and carved cells drop out. Steps after one that now uses up the block go, and a pin with no steps left comes down.
- Taking a pin down asks first, and is refused if its author has replaced it since.
- For ten minutes, by the server's clock, whoever took a pin down is offered to put it back, through a reload or a restart. The offer is for the last that they took down on that print, and is used up by putting it back. It stays with them if the club has a new host. A pin that went in any other way gets none.
- Putting a pin back doesn't ask first, and the pin has its old place in the list. Until then, nobody is sent its note or steps. If it isn't put back, it stays saved out of sight until its ten minutes are up and another pin is taken down there, or the print ends.
- A pin that's down follows each layer just as it would have if it had stayed up. If that would have brought it down, it can't be put back.
- Nor can a pin be put back while its author has another up or isn't in the club, while the print has 20, or once the print is finished. The offer is only shown while it would be accepted. A refused request says why, and doesn't use the offer up.
- Beside the tabs at the top of a print, a link to the pins says how many there are and their highest likeness. It isn't there when there are none.
- Pins send no mail and count towards no day's limit. A disabled member's pins stay up.
- A refusal for a day's limit names the limit and says when it lifts, and the host keeps their unfinished picture. Clubs and prints from before the app had limits stay, and count towards no day.
- The studio shows up to 50 of the prints on a person's presses, starting with those that wait for them. A club's screen has all of its own.
- A print that's played again begins with the member after its last printer.
