# Notes

## Rules that always hold
| Who | May see | May do |
|-|-|-|
| A visitor | The sign-in form | Make an account |
| A newcomer | Their own name | Change their name and password |
| A member | The whole roster, but nobody's email address | Enter, edit and withdraw their own dinghies. Take and give up one seat, or stand by. Ask to be approved as a driver |
| An organizer | That, and everyone's email address | The same for any member. Swap two members, approve drivers, and set up the regatta and its boats. Invite people, let them in and remove them. Make, demote or remove another organizer |

1. No more dinghies are confirmed than the crewed boats cover. A boat is crewed when it has both a driver and a helper.
2. Nobody waits while there's a free place, and places go in the order of entry. Nobody jumps or reorders the queue, even an organizer.
3. When places are lost, the most recently confirmed dinghies go back to the front of the queue, in their original order.
4. An empty seat, and the question on giving one up, name exactly the children who would move. The reader never counts as their own standby.
5. Nobody holds two seats, no seat holds two people, and nobody is both seated and standing by.
6. Only an approved member sits in a driver's seat or offers to drive, and that goes for organizers too.
7. People change only their own sign-ups, though an organizer can change any, and a standby may step in.
8. Only an organizer changes the regatta or its boats, or approves a driver.
9. Only members can see the children's names, or who stands by.
10. A newcomer, or someone who has been removed, holds no seat, entry or approval, and doesn't stand by.
11. Nobody renames another member, even an organizer.
12. Only an organizer can put a new name on a place in the queue, even to correct a spelling.
13. Sign-ups count for another day only if an organizer chose to keep them, and everyone who holds one is told.
14. A member is approved to drive only under the name that an organizer approved.
15. Until the regatta is over, no boat is one person short while a suitable member stands by. Only the standby whose turn it is steps in, to a post that they offered.
16. A swap happens whole or not at all, and changes nobody else's sign-up. Afterwards the same children are afloat, each behind the same boat.
17. The printed start list has every child and every standby exactly once, however many there are.
18. Until the regatta is over, no mail about sign-ups is given up.

## Other rules
Wherever two names or sail numbers are compared, only case and outer spaces are ignored.

### Members and drivers
- Inviting an address again sends a new link, and is refused if the name differs.
- Removing a member gives up their seat or their place on the standby list, their dinghies and their approval. A removed organizer is restored as an ordinary member.
- Taking away a driver's approval empties their driver's seat, or turns their offer to drive into one to help, in the same place.
- A driver's new name turns their approval into a request to drive, and their offer into one to help, even once the regatta is over. The form warns of that. The name is refused while they hold a driver's seat, and once the regatta is over the refusal says to ask an organizer. An organizer keeps her own approval and seat. Approving someone is refused if they have a new name since her screen showed them.

### Entries and boats
- An organizer can set how many dinghies a crewed boat covers, from 1 to 12.
- The first boat to be crewed leads the front of the queue, and so on. So a dinghy can change flocks when someone ahead withdraws or a boat loses its crew.
- A member can enter any number of dinghies, but not two sailors of one name. Nobody can enter a class and sail number that's already entered, unless the number is blank or the class is "Another class".
- Editing an entry keeps its place, and withdrawing it and entering again goes to the back. A member's edit with a new sailor's name is refused whole.
- No two boats have the same name. Removing a boat empties both of its seats.

### Seats
- A seat in an empty boat names the standby who would step in beside the reader, and the children whom they'd launch. With no such standby it says that it launches nobody alone, and whose children a full crew would launch.
- When the headline names an empty boat, it asks for "a driver" or "a driver or a helper" if a standby would step in beside the reader, and otherwise for "a driver and a helper".
- A seat that an organizer gives to someone does what it says to that member, which differs from her screen if either of them is the standby in question.
- A volunteer is seated even if the other seat has just emptied or its standby has just gone, and may then launch nobody.
- A volunteer who is alone in a boat may move straight to another boat. Anyone else has to give up their seat first, or be swapped by an organizer.
- Giving up a seat first names who would step in, or else who would go back to the beach, and is refused if either has changed. Taking away a seated driver's approval, or removing a seated member, also names who would step in, and is refused if that has changed.
- The appeal that a member can copy lists the empty seats, and names no child.

### Standing by
- A member with no seat offers to help, or to drive or help. The form says that they may be seated without being asked again.
- There's one list, in order of joining, which is on the harbor's jetty and the start list. Changing an offer keeps its place. Getting a seat takes a member off the list, and losing one puts nobody on it.
- A standby steps in as part of the change that calls for it, and never into an empty boat. A driver's seat goes to the first who offered to drive. A helper's goes to the first who offered only to help, or else to the first on the list. Drivers' seats are filled first and then helpers', each in the order that the boats were added. A boat in which a standby replaces someone keeps its flock.
- Someone who tries to stand down or change their offer just after stepping in is told which seat they have.

### Swapping
- An organizer can swap a seat's holder with any other member, and is first shown where each would be. If both have seats they trade them, in one boat or two. Otherwise the other member takes the seat, whatever their turn or offer as a standby, and its holder is left with none.
- It's refused, and says why, if either one's seat has changed since she was shown it, even if they have the same seat again. So is a swap of someone with themselves, with someone who isn't a member, or that would have an unapproved member drive. She's told of those as soon as she asks to be shown it, and someone who isn't a member isn't named.

### The day
- A regatta is over once its day has ended in every time zone, so one with no day never is. Then only an organizer can change a sign-up, and nobody steps in.
- A new day can't be one that has passed. Setting, changing or clearing the day while there's an entry, a seat or a standby asks whether it's the same regatta or the next, even if it's over. The question gives the numbers of each, leaving out standbys if there are none.
  - If she keeps the sign-ups, stepping in resumes at once. Everyone who is then signed up, herself included, gets one mail that gives the day or says that there's none.
  - If it's the next regatta, the sign-ups are cleared and what she typed is saved, all or nothing.
- "Start the next regatta" clears the entries, the seats, the standbys and the day.
- Either way of clearing the sign-ups is refused if they aren't those that she was asked about. A seat that has been swapped since is a new one.

### Mail
- A member is mailed about their sign-ups when a dinghy of theirs is launched or beached, and when someone else's change alters a sign-up of theirs, as when they step in or the roster is cleared. A change to a regatta that's over sends none, unless it keeps the sign-ups for a new day.
- They're also mailed when they're let in, and when their request to drive is approved.
- A mail says how things stand when it's sent, including whether they're standing by. So none goes about an approval that has since been taken away, or to someone who has been removed. Changes made while it waits share that one mail, which gives the day if any of them would have.
- A mail that the relay doesn't accept is tried again, across restarts, and goes within an hour of the relay working. A refused address holds up nobody else's mail. One about sign-ups ends with its regatta, and any other is given up if the relay refuses it, or after three days.

### The sample club
- It can only be loaded while there are no boats and no entries. It sets no day and puts nobody on the standby list, and its members have no accounts.
- Its crews count for real children too. So while its members are in the club, the harbor, the start list (on paper too) and the first line of each mail about sign-ups say that no racing place is certain.
- Removing its members asks first. It names just the real children who would go back to the beach once any standbys have stepped in, or says that none would, and is refused if those have changed. The club's name and the notice return to a new roster's, each only if it's still the sample's. The boats and any day stay.
