# Notes

## Open questions
- **Should a driver be able to rename once the regatta is over?** They're told to give up their seat first, but by then only an organizer can empty it. So they wait for her, or for the next regatta. The rename could empty the seat instead, which would change the record of who drove.

## Rules that always hold
| Who | May see | May do |
|-|-|-|
| A visitor | The sign-in form | Make an account |
| A newcomer | Their own name | Change their name and password |
| A member | The whole roster, but nobody's email address | Enter, edit and withdraw their own dinghies, but not rename a sailor. Take and give up one seat. Ask to be approved as a driver |
| An organizer | That, and everyone's email address | The same for any member. Approve drivers, let people in and remove them, and set up the regatta and its boats |

1. No more dinghies are confirmed than the crewed boats cover. A boat is crewed when it has both a driver and a helper.
2. Nobody waits while there's a free place, and places go in the order of entry. Nobody jumps the queue.
3. When places are lost, the most recently confirmed dinghies go back to the front of the queue, in their original order.
4. An empty seat names exactly the children who would get afloat if someone took it.
5. Nobody holds two seats, and no seat holds two people.
6. Only a member whom an organizer has approved sits in a driver's seat. That goes for organizers too.
7. People change only their own sign-ups, though an organizer can change any.
8. Only an organizer changes the regatta, its boats or who is approved, though a driver's new name ends their own approval.
9. Only members can see the children's names.
10. A newcomer, or someone who has been removed, holds no seat, entry or approval.
11. Nobody renames another member, even an organizer.
12. Only an organizer can put a new name on a place in the queue.
13. A finished regatta's sign-ups count for another day only if an organizer chose to postpone it.
14. A member is approved to drive only under the name that an organizer approved.

## Other rules
- Anyone may make an account, but sees nothing until an organizer lets them in. She can invite people instead.
- A crewed boat covers six dinghies, which is the sample club's rule. An organizer can set that from 1 to 12, and rule 3 applies when she lowers it.
- The first boat to be crewed leads the front of the queue, and so on. So a dinghy can change flocks when someone ahead withdraws or a boat loses its crew.
- A seat in an empty boat launches nobody alone. It says so, and names the children whom a full crew would launch.
- A volunteer is seated even if the other seat has just emptied, and then launches nobody.
- There's no cap on a member's entries, or on their changes of seat.
- A volunteer who is alone in a boat may move straight to another boat. Anyone else has to give up their seat first.
- A member can't enter two sailors of the same name, and nobody can enter a class and sail number that's already entered. Only case and outer spaces are ignored, and two parents can each enter one child if they give no sail number.
- Editing an entry keeps its place. Withdrawing it and entering again goes to the back. Nobody reorders the queue, even an organizer.
- Taking away a driver's approval empties their driver's seat. Removing a boat empties both of its seats.
- An approved driver's new name turns their approval into a request to drive, and the form warns of that. It's refused while they hold a driver's seat. An organizer keeps her approval and her seat. Changing only case or outer spaces isn't a new name.
- An approval is refused if the member has a new name since the organizer's screen showed them.
- Inviting an address again sends a new link, and is refused if the name differs. A misspelled name is for its owner to correct once they've joined.
- Removing a member gives up their seat, their dinghies and their approval.
- A removed organizer is restored as an ordinary member, whenever they were removed. A member or a newcomer comes back as they were.
- Once the regatta's day is over in every time zone, only an organizer can change a sign-up.
- The regatta can't be moved to a day that has passed. Starting the next one clears the entries, the seats and the day, and keeps the rest.
- Changing or clearing the day of a regatta that's over, and has an entry or a seat, asks which she means, and gives the numbers of each. A postponement keeps them. The next regatta clears them and saves what she typed, all or nothing, and is refused if they aren't those that she was asked about. Neither sends mail, and cancelling saves nothing.
- A member is emailed when a dinghy of theirs is launched or beached, when an organizer changes a sign-up of theirs, when they're let in, and when their request to drive is approved. Changes to a regatta that's over send no mail about sign-ups.
- A mail says how things stand when it's sent. Changes made while it waits for the relay share that one mail.
- The sample club can only be loaded while there are no boats and no entries. It sets no day, and its members have no accounts.
- Removing the sample's members asks first. It names just the real children who would go back to the beach, or says that none would, and is refused if those have changed. The club's name and the notice return to a new roster's, each only if it's still the sample's. The boats and any day stay.
- The sample's crews count for real children too. So while its members are in the club, the harbor, the start list (on paper too) and the first line of each mail about sign-ups say that no racing place is certain.
- The appeal that a member can copy names no child.
