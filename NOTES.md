# Notes

## Open questions
There are none.

## Rules that always hold

### The press
- A cell that has been carved away never takes ink again.
- A printed layer is never changed, moved or taken off. A new one goes on top.
- Only the member whose turn it is can print. They print one layer, in their own name.
- A layer is printed from the block as it stands. A screen that's out of date can't print.
- Only the inks that the host chose are printed, and each only once.
- A print's target and inks never change once it has begun, and a finished print never changes at all.
- A print only starts while its club has fewer than 50 on the press.
- A print that has ink on it is only deleted along with its club.
- The turn is always with someone who is in the club, and goes to the next member in the relay.
- The turn's number goes up whenever the turn or the block changes.
- A player has two days, from when their turn begins, in which only they or the host can end it.
- A print is finished when its last ink is printed, when nothing is left of the block, or when the host says so, and at no other time.
- The paper, each ink and the way that they mix keep their colors, since a saved layer has only its ink's name.

### Each day's limits
- No account founds more than 20 clubs or starts more than 200 prints in a calendar day by UTC, over all of its clubs. Playing a print again is a start.
- A refused request doesn't count. Discarding a print, closing or handing over a club, and a restart give nothing back.
- The limits stop nothing else, so reaching one never costs anyone a turn.

### Who may see and do what
| Who | May |
|-|-|
| A visitor | Read how to play, create an account and sign in. |
| Anyone who is signed in | Found a club, and be its host. See a club's name, host and size if its invitation link works for them, and join by that link. |
| A member | See the club, its members' names and its prints. Print or pass on their own turn. Skip a turn that has waited two days. Leave. |
| The host | All that a member may. Start a print, play a finished one again, finish one early, and discard one that has no ink on it. Skip any turn. Rename the club, order the relay, see and replace the invitation link, remove a member, and make another member the host. Close the club once nobody else is in it. |
| The site's staff and admins | Look after accounts. Their role gives them no way into a club. |

- Nobody outside a club sees its prints, or can change anything in it.
- Nobody but a club's host is ever sent its invitation link.
- Only the site's staff and admins see email addresses.
- A club always has one host, who is one of its members. Nobody is in a club twice.
- Nobody is put in a club by someone else. Newcomers join the end of the relay.
- Nobody who has left a club, or been removed from it, gets back in by a link from before they went.
- Removing a member replaces the invitation link.
- Nobody joins a club while its host is disabled.
- A club only closes once its host is alone in it, and leaves no prints behind.

## Other rules
- The member whose turn it is chooses the next ink, from those that haven't been printed yet.
- A turn needn't carve anything.
- A color is wrong when its red, green or blue differs from the target's by more than 12 in 255.
- The host plays in the same relay as everyone else.
- Nobody takes over from a host who has stopped coming or been disabled. The club can finish its prints, but can't start more.
- Names may repeat in a club.
- The invitation's code is in its link's path. This server doesn't log it, but a proxy might.
- If someone leaves or is removed on their turn, it goes to the next member. Their layers stay, in their name.
- A pass or a skip is refused if the relay has changed, and the turn would go to someone other than the question named.
- The link that's current when someone leaves stops working for that account alone, which is refused as for a replaced link. They can come back by a newer one. Those who left before the app kept track of this aren't shut out.
- While a club's host is disabled, everyone is refused its link as if it had been replaced, and the members play on. Once the host is enabled, the same link works again.
- A member whose account is disabled stays in the relay until the host removes them.
- A player is emailed once when their turn has waited 15 minutes, unless they've turned that off.
- A picture is a square of 4 to 16 cells a side, isn't all bare paper, and has 2 to 5 different inks. The page offers 8, 12 and 16.
- A host's unfinished picture is kept on their device, is the same in each of their tabs, and outlasts a sign-out. No other account is shown it.
- A player's ticks, ink and note are kept in their tab, through a reload or a pass, until the block changes, the tab is closed or they sign out. No other tab or account is shown them. If the turn is taken from a page that's still open, a notice may quote the note until it's dismissed.
- A refusal for a day's limit names the limit and says when it lifts, and the host keeps their unfinished picture. Clubs and prints from before the app had limits stay, and count towards no day.
- The studio shows up to 50 of the prints on a person's presses, starting with those that wait for them. A club's screen has all of its own.
- A print that's played again begins with the member after its last printer.
