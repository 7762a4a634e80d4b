# Safety Boat Roster

A sign-up for a club's junior regatta, where racing places depend on safety crews. Members enter a dinghy, or take a seat as a safety boat's driver or helper. Each boat with both seats filled launches six more dinghies from the beach, and each empty seat says whose children it would get afloat. A member with no seat can stand by, and steps in as soon as a boat is one person short. An organizer can swap a seat's holder with any other member, and no child moves. Parents are emailed when a child is launched or sent back, and there's a start list to print for the day.

## Starting it
It's written in Stet, and needs Node 22.15 or later to develop.

    ADMIN_EMAIL=you@example.com ADMIN_PASSWORD='a long password' stet run --watch

Open http://127.0.0.1:8081, and sign in with those as the organizer. Press **Load the sample club** to try Puffin Bay Sailing Club, or add your own boats under **Set up**. To try it as a parent, create an account in another browser, and let them in under **People**. `stet run` prints each email in place of sending it, including the code for joining.

Only an organizer changes an entry's sailor's name, which keeps its place. That goes for a spelling too, since it can't be told from another child. A member's edit with a new name is refused whole, though they can change its case or outer spaces, and the class, sail number and color.

Organizers can make other organizers, and any of them can demote or remove another. NOTES.md has the rules, and who may see and do what.

## What's proved
`stet prove --thorough` proves these, of calls that don't panic. It takes Stet's store and accounts on trust, including who the caller is.

**For every mutation,** even one that's added later (src/state.stet):
- Nobody but an organizer changes someone else's seat, entries or place on the standby list, or changes their own once the regatta is over. There are two exceptions: a standby may step in, and a member may always cut their own offer down to helping. Just when it's over is only tested.
- Until the regatta is over, no change leaves a boat one person short while a suitable member stands by, if none was before.
- If an ordinary member's change seats someone else, that's a standby, who leaves the list to complete a crew in a post that they offered. Nobody whose turn came first is left on the list.
- Nobody is both seated and standing by, and only an approved member offers to drive. A standby joins at the back of the list, and keeps their place while they're on it.
- Only an approved member is in a driver's seat, and only an organizer approves drivers or changes the regatta and its boats.
- No seat holds two people, and every seat is in one of the club's boats. Nobody can hold two seats, since a seat is saved under its holder's id.
- A new entry is numbered after every earlier one, which is its place in the queue, and never passes to another member.
- Nobody but an organizer changes the sailor's name on an entry, beyond its case and outer spaces.
- An organizer can't give a seat, an entry, an approval or a place on the standby list to a newcomer, or to someone who has been removed. A standby is taken to be a member still when they're seated, which the store checks (below). Those who are only invited count as members, and so do the sample's.
- Nobody renames another member, and nobody but an organizer stays approved to drive when their name changes, beyond its case and outer spaces.
- The day of a regatta that's over isn't changed or cleared while it has an entry, a seat or a standby, except by the organizer's mutation for postponing it. That the page calls this only when she chooses to is only tested.

**Of what people are told** (src/harbor.stet, src/entries.stet and src/notices.stet):
- No more dinghies are confirmed than the boats with both seats filled cover. Nobody waits while there's a free place, or while a later entry is afloat.
- The roster that the server sends for the picture and the start list has just those dinghies afloat, each behind a fully crewed boat that leads no more than its cover. The rest are on the beach, in order. Each has its saved name and its true place, and each boat is there once, with its own crew. It has every standby once, in order of joining, with their offer. It says whether the sample's members are in the club. Only a member is sent it. Drawing it, and which buttons it offers, are only tested.
- The reply to an entry gives its true place. Making or editing an entry saves that dinghy, for the right member, and touches no other.
- The list of whom to mail about a change has everyone whose child it launched or beached, and everyone else whose seat it changed, apart from whoever made it. The places that are looked up for a mail are true ones, for all of that member's entries and no others. Whether that list is used, which once the regatta is over it is just for a postponement, is only tested, as are queuing, wording and sending the mail.

**Of each way to gain or lose places** (on the mutations in src/seats.stet, standbys.stet, drivers.stet, boats.stet, regatta.stet, entries.stet and people.stet):
- Taking a seat, moving to it or being given it launches just the children whom it names to that member at that moment, and any standby whom it names gets the other seat. A screen that's out of date may have named others.
- Giving up a seat seats just the standby whom the person was told of, or else sends back just the children whom they were warned of. Removing a boat sends back as many as the organizer was warned of.
- After either of those, taking away an approval, or lowering the cover, those who go back are the last who were confirmed. They're at the front of the beach, in their order, and everyone else stays afloat or waiting.
- A new entry goes to the back and beaches nobody, and an edit moves nobody. After a withdrawal, or a higher cover, free places go to the front of the beach.
- Removing a member leaves them no seat, entry, approval or place on the list, and everyone else what they had, except that a standby may step into their seat. Their own dinghies go first, and then the rest close up or go back in the same way.
- Starting the next regatta, by its button or by saving its day, leaves no entry, seat or standby, and clears no entry that the organizer's screen didn't have. A postponement keeps them all, though standbys may step in.
- A seat can be taken, moved to or given up just when NOTES.md allows it, except that it isn't given up on a warning that's out of date. The same goes for standing by, changing an offer and standing down. That the other mutations accept a fair request is only tested.

Stepping in (src/stepping_in.stet) is proved to choose the standby whose turn it is, whoever made the change, and to fill only a seat that's all that its boat lacks. The order in which several such seats are filled is only tested. A replacement is proved to cost no racing place, but that the boat keeps its own flock is only tested.

**Of swapping two members** (src/swaps.stet):
- A swap puts each where the other was, with a seat or with none, and leaves neither standing by. It changes nobody else's seat or place on the list, and no entry or approval. A refused one changes nothing.
- Afterwards the same children are afloat, each behind the same boat.
- It's made just when they're two different members, the first has a seat, both sit as the organizer's screen sent, and neither would drive unapproved.
- The preview has their names, how they sit now, and each one's new seat. Wording a seat's name is only tested, and so is that the page sends back the preview that she read.

Approving a driver is proved to approve just that member, and only under the name that the organizer's screen sent.

A mutation that's added later needs its own claims of what people are told, and of who gains or loses places. Removing the sample's members is proved to leave each real member their name, seat, entries and approval, and their place on the list unless they step in, and to take away the sample's club name and notice but no other detail. That they return to a new roster's is only tested. Loading the sample is proved to set no day and to put nobody on the standby list, and the rest of it is only tested.

## What's checked, but not proved
- At each change, the store checks all the rows to see that nobody who has been removed holds a seat, an entry or an approval, or stands by. It refuses the change otherwise, so a row like that which got in by hand would stop even a sign-in.
- Each removal of the sample checks that the children whom it sends back are just those whom the organizer was asked about, and is refused otherwise.
- A build doesn't start on saved rows that have an unapproved driver, two people in a seat, a seat in no boat, a standby who is seated or offers to drive unapproved, or an entry whose number wasn't given out. The proofs about places rest on that.
- The compiler checks that only the store's rules and one function can look inside an entry, and that function takes a caller who has been let in, or the member whom a mail is for. It also checks that only `people.remove` disables or removes an account, that only `people.restore` brings one back, and that no route uses the library's permission to give any role to anyone.

## What's only tested
Everything else is, including all of the page, the accounts, the refusal of a child or a hull that's entered twice, and that outsiders learn nothing. `stet test --thorough --scripts` runs the tests, some of which need Chromium.
- src/model.tests plays long runs against the server and against a model that follows the brief and the tickets word for word. They have every kind of sign-up, by members and by the organizer, and swap members, rename drivers, remove boats and members, and finish and postpone the regatta. After each step it compares the roster, each boat's flock, the standbys and everyone's mail.
- The scenes beside each feature use the real page as several people, with old screens, races, lost replies and crashes.
- src/notices.tests makes the mail relay slow and takes it down. A parent's last mail to arrive is the true one, unless a relay still delivers one that it never confirmed.
- src/sample.tests checks where the warning about made-up people appears, and draws rosters to see that removing the sample names just those who go back.
- src/state.tests breaks the store's rules on purpose.
- src/access.tests tries each route as a stranger, a newcomer and another member.
- test/big_regatta.py gives the built server 500 entries, 200 standbys and a swap for each of those into one seat, eight at a time, and restarts it.

## Finding your way
Start at src/state.stet for the data and its rules, src/lineup.stet for who is afloat, src/stepping_in.stet for which standby fills a seat, src/swaps.stet for swapping two members, and src/access.stet for who may do what. src/harbor.stet is the query behind the picture, which is drawn from site/src/harbor_screen.stet.

The page uses Stet's look, data table, dialogs, toasts, menus, tooltips, combobox, avatars and icons. It leaves out extra/sortable, because nobody may reorder the queue or the standby list, and tabs, because each screen has an address of its own. The boats and the jetty are drawn by hand, since no icon shows who is aboard.

## Putting it online
A release from before the standby list won't open data that this one has saved, so back it up before you upgrade.

For a hosting service, run `stet release --verify --target x86_64-linux-gnu` and then `stet deploy docker`, which adds a Dockerfile and out/backup. Ship everything in out/, and give it these settings. `stet doc DEPLOY BACKUPS` has the rest.
- HOST=0.0.0.0 serves other machines, and PORT is 8080 by default. HOSTS lists the names that people call it by, separated by commas, such as notes.example.com or a router's nas.lan or nas.fritz.box. The server refuses any other, apart from an address or a local name such as localhost.
- STET_BEHIND_PROXY=https says that a proxy in front of it handles TLS. With no proxy, as on a local network, set it to `none`. Passwords and cookies then travel unencrypted.
- DATA is the folder that it saves in, which has to be on a disk that lasts. After the first start, set DATA_THERE=1, so that it won't start empty if that disk is missing. Back it up with `out/backup --from FOLDER --to NEW_FOLDER`, and never with cp.
- ADMIN_EMAIL and ADMIN_PASSWORD add an organizer. Use an address that's yours, since its mail can reset the password. If no organizer can sign in, a new address adds another.
- SMTP is the mail relay's HOST:PORT, and SMTP_LOGIN is user:password@HOST if it needs a login. MAIL_FROM is the sender's address, and SITE_URL is where a mail's links lead.
