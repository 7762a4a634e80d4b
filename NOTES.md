# Notes

## Rules that always hold
| Who | May see | May do |
|-|-|-|
| A visitor | The sign-in form | Make an account |
| A newcomer | Their own name | Change their name and password |
| A member | The whole roster, but nobody's email address | Enter, edit and withdraw their own dinghies, but not rename a sailor. Take and give up one seat, or stand by. Ask to be approved as a driver |
| An organizer | That, and everyone's email address | The same for any member. Swap two members. Approve drivers, let people in and remove them, and set up the regatta and its boats |

1. No more dinghies are confirmed than the crewed boats cover. A boat is crewed when it has both a driver and a helper.
2. Nobody waits while there's a free place, and places go in the order of entry. Nobody jumps the queue.
3. When places are lost, the most recently confirmed dinghies go back to the front of the queue, in their original order.
4. An empty seat, and the question on giving one up, name exactly the children who would move. The reader never counts as their own standby.
5. Nobody holds two seats, and no seat holds two people.
6. Only a member whom an organizer has approved sits in a driver's seat. That goes for organizers too.
7. People change only their own sign-ups, though an organizer can change any. Stepping in is the only way that a member's change seats someone else.
8. Only an organizer changes the regatta, its boats or who is approved, though a driver's new name ends their own approval.
9. Only members can see the children's names, or who stands by.
10. A newcomer, or someone who has been removed, holds no seat, entry or approval, and doesn't stand by.
11. Nobody renames another member, even an organizer.
12. Only an organizer can put a new name on a place in the queue.
13. Sign-ups count for another day only if an organizer chose to keep them, and everyone who holds one is told.
14. A member is approved to drive only under the name that an organizer approved.
15. Until the regatta is over, no boat is one person short while a suitable member stands by.
16. Only the standby whose turn it is steps in, to a post that they offered and may fill.
17. Nobody is both seated and standing by.
18. A swap happens whole or not at all, and changes nobody else's sign-up.
19. After a swap, the same children are afloat, each behind the same boat.
20. The printed start list has every child and every standby exactly once, however many there are.
21. Until the regatta is over, no mail about sign-ups is given up.

## Other rules
- Anyone may make an account, but sees nothing until an organizer lets them in. She can invite people instead.
- A crewed boat covers six dinghies, which is the sample club's rule. An organizer can set that from 1 to 12, and rule 3 applies when she lowers it.
- The first boat to be crewed leads the front of the queue, and so on. So a dinghy can change flocks when someone ahead withdraws or a boat loses its crew.
- A seat in an empty boat names the standby who would step in beside the reader, and the children whom they'd launch. With no such standby it says that it launches nobody alone, and whose children a full crew would launch.
- When the headline names an empty boat, it asks for what that boat's seats tell the reader is enough: "a driver" or "a driver or a helper" if a standby would step in beside them, and otherwise "a driver and a helper". The boat's own caption and the appeal list its empty seats.
- A seat that an organizer gives to someone does what it says to that member, which differs from her screen if either of them is the standby in question.
- A volunteer is seated even if the other seat has just emptied or its standby has just gone, and may then launch nobody.
- There's no cap on a member's entries, or on their changes of seat.
- A volunteer who is alone in a boat may move straight to another boat. Anyone else has to give up their seat first, or be swapped by an organizer.
- A member can't enter two sailors of the same name, and nobody can enter a class and sail number that's already entered. Only case and outer spaces are ignored, and two parents can each enter one child if they give no sail number.
- Editing an entry keeps its place. Withdrawing it and entering again goes to the back. Nobody reorders the queue, even an organizer.
- Taking away a driver's approval empties their driver's seat. Removing a boat empties both of its seats.
- An approved driver's new name turns their approval into a request to drive, and the form warns of that. It's refused while they hold a driver's seat, and once the regatta is over the refusal says to ask an organizer. An organizer keeps her approval and her seat. Changing only case or outer spaces isn't a new name.
- An approval is refused if the member has a new name since the organizer's screen showed them.
- Inviting an address again sends a new link, and is refused if the name differs. A misspelled name is for its owner to correct once they've joined.
- Removing a member gives up their seat or their place on the standby list, their dinghies and their approval.
- A removed organizer is restored as an ordinary member, whenever they were removed. A member or a newcomer comes back as they were.
- Once the regatta's day is over in every time zone, only an organizer can change a sign-up, and nobody steps in. A new name still ends an offer to drive.
- The regatta can't be moved to a day that has passed. Starting the next one clears the entries, the seats, the standbys and the day, and keeps the rest.
- Setting, changing or clearing the day while there's an entry, a seat or a standby asks which she means, whether or not the regatta is over. It gives the numbers of each, leaving out standbys if there are none. If she keeps the sign-ups, stepping in resumes at once. The next regatta clears them and saves what she typed, all or nothing, and is refused if they aren't those that she was asked about. It mails the others who were signed up, unless the regatta was over. Cancelling saves nothing.
- A member is emailed when a dinghy of theirs is launched or beached, when an organizer changes a sign-up of theirs, when they step in through someone else's change, when they're let in, and when their request to drive is approved. Changes to a regatta that's over send no mail about sign-ups. A mail about sign-ups says if they're standing by.
- When sign-ups are kept for a new day, or for none, everyone who then has an entry or a seat, or stands by, gets one mail about their sign-ups. That includes the organizer who did it. It gives the day, or says that there's none, which other mails don't.
- A mail says how things stand when it's sent. Changes made while it waits for the relay share that one mail, which gives the day if any of them would have.
- A mail about sign-ups is tried again, across restarts, until the relay accepts it or the regatta is over. One with no day is never over. It goes within an hour of the relay working again, and a refused address holds up nobody else's mail.
- A mail that someone has been let in or approved is given up if the relay refuses it, or after three days.
- The sample club can only be loaded while there are no boats and no entries. It sets no day, puts nobody on the standby list, and its members have no accounts. A real standby steps into its half-crewed boat.
- Removing the sample's members asks first. It names just the real children who would go back to the beach once any standbys have stepped in, or says that none would, and is refused if those have changed. The club's name and the notice return to a new roster's, each only if it's still the sample's. The boats and any day stay.
- The sample's crews count for real children too. So while its members are in the club, the harbor, the start list (on paper too) and the first line of each mail about sign-ups say that no racing place is certain.
- The appeal that a member can copy names no child.

### Standing by
- A member with no seat can stand by to help or, if approved, to drive or help. The form says that they may be seated without being asked again. It's a sign-up like any other, so an organizer can make, change or end it for any member.
- There's one list, in order of joining, which is on the harbor's jetty and the start list. Changing an offer keeps its place. Getting a seat takes a member off the list, and losing one puts nobody on it.
- Losing approval, by a new name too, turns an offer into one to help, in the same place. Being approved changes no offer.
- Whenever a boat has just one seat filled, a suitable standby takes the other in the same change. Nobody steps into an empty boat.
- A driver's seat goes to the first who offered to drive. A helper's goes to the first who offered only to help, or else to the first on the list. With several such seats, drivers' are filled first and then helpers', each in the order that the boats were added.
- A boat in which a standby replaces someone keeps its flock, so no child moves and no parent is mailed.
- Giving up a seat first names who would step in, or else who would go back to the beach, and is refused if either has changed. Taking away a seated driver's approval, or removing a seated member, also names who would step in, and is refused if that has changed.
- Someone who has just stepped in can't stand down or change their offer. They're told which seat they have.

### Swapping
- An organizer can swap a seat's holder with any other member, even once the regatta is over. She's first shown where each would be. If both have seats they trade them, in one boat or two. Otherwise the other member takes the seat, and its holder is left with none.
- Nobody steps in. A standby who is swapped in leaves the list, whatever their turn or offer, and whoever is swapped out isn't put on it, even if they had stepped in.
- It's refused, and says why, if either one's seat has changed since she was shown it, even if they have the same seat again. So is a swap of someone with themselves, with someone who isn't a member, or that would have an unapproved member drive. She's told of those as soon as she asks to be shown it, and someone who isn't a member isn't named.
- Each of the two is mailed, as for any change that an organizer makes to their seat, so she isn't mailed about her own.
- A swapped seat is a new sign-up, so a question about clearing the regatta that was asked before the swap is out of date.
