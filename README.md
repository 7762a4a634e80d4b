# Safety Boat Roster

A sign-up for a club's junior regatta, where racing places depend on safety crews. Members enter a dinghy, or take a seat as a safety boat's driver or helper. Each boat with both seats filled launches six more dinghies from the beach, and each empty seat says whose children it would get afloat. A member with no seat can stand by, and steps in as soon as a boat is one person short. An organizer can swap a seat's holder with any other member, and no child moves. Parents are emailed when a child is launched or sent back, and everyone who is signed up hears of a new day. There's a start list to print for the day.

## Starting it
It's written in Stet, and needs Node 22.15 or later to develop.

    ADMIN_EMAIL=you@example.com ADMIN_PASSWORD='a long password' stet run --watch

Open http://127.0.0.1:8081, and sign in with those as the organizer. Press **Load the sample club** to try Puffin Bay Sailing Club, or add your own boats under **Set up**. To try it as a parent, create an account in another browser, and let them in under **People**. `stet run` prints each email in place of sending it, including the code for joining.

Only an organizer changes an entry's sailor's name, which keeps its place. That goes for a spelling too, since it can't be told from another child. A member's edit with a new name is refused whole, though they can change its case or outer spaces, and the class, sail number and color.

Organizers can make other organizers, and any of them can demote or remove another. NOTES.md has the rules, and who may see and do what.

## What's proved
`stet prove --thorough` proves these of the server, for calls that don't panic. It trusts Stet's store and accounts, including who the caller is, and the checks in the next section. Three things are only tested throughout: what the page draws and sends, the moment at which a regatta is over, and that a fair request is accepted, except where that's said below.

**Who may change what** (src/state.stet). These hold for every change, even a kind that's added later.
- Only an organizer changes someone else's seat, entries or place on the standby list, except that a standby may step in.
- Once the regatta is over, members can't change their own either, except to cut an offer down to helping.
- Only an organizer approves drivers, or changes the regatta and its boats.
- Only an approved member is in a driver's seat. A new name ends the approval, unless it's an organizer's.
- Nobody holds two seats, no seat holds two people, and every seat is in one of the club's boats.
- A new entry joins the back of the queue, and never passes to another member. A standby joins the back of the list, and keeps that place.
- Only an organizer renames an entry's sailor, and nobody renames another member. A change of case or outer spaces isn't a new name for a sailor or a driver.
- An organizer can't sign up or approve a newcomer, or someone who has been removed. Invited people and the sample's count as members.
- While there are sign-ups, the day changes only by an organizer's choice to keep them. That the page asks her first is only tested.

The rest are proved of today's features, so a new one needs claims of its own.

**Who is afloat** (src/lineup.stet, and the file for each feature):
- No more dinghies are confirmed than the boats with both seats filled cover. Nobody waits while there's a free place, or while a later entry is afloat.
- A new entry beaches nobody, and an edit moves nobody. Each saves that dinghy for the right member, and touches no other.
- After a withdrawal or a higher cover, free places go to the front of the beach.
- Filling a seat launches just the children whom it names, and seats any standby whom it names. That's what it would tell the person being seated, at that moment. An old screen, or the organizer's, may say otherwise.
- Giving up a seat brings in the standby whom the person was told of, or else sends back just the children whom they were warned of. Removing a boat sends back as many as the organizer was warned of.
- When a seat is given up, a boat or a member is removed, an approval is taken away or the cover is lowered, any who go back are the last who were confirmed. They go to the front of the beach, in their order.
- Removing a member takes away their seat, entries, approval and place on the standby list. Everyone else keeps theirs, though a standby may step in.
- Starting the next regatta leaves no entry, seat or standby, and clears no entry that the organizer's screen didn't have. Keeping them for a new day keeps them all, though standbys may step in.
- A member can take a seat, move, give it up, stand by, change their offer or stand down just when NOTES.md allows it.

**Stepping in** (src/stepping_in.stet):
- Until the regatta is over, no change leaves a boat one person short while a suitable member stands by, if none was before.
- The standby who is chosen is the one whose turn it is. They fill only a seat that's all that its boat lacks, in a post that they offered.
- It's only tested that this choice is followed when an organizer postpones, takes away an approval, changes the list, or loads or removes the sample. So is the order in which several seats are filled.
- Replacing someone costs no racing place. That the boat keeps its own flock is only tested.

**Swapping** (src/swaps.stet):
- A swap puts each where the other was, with a seat or with none, and leaves neither standing by. It changes nobody else's sign-up, and a refused one changes nothing.
- Afterwards the same children are afloat, each behind the same boat.
- It's made just when they're two different members, the first has a seat, neither one's seat has changed since the preview, and neither would drive unapproved.
- She's shown a swap just when it could then be made. The preview is of those two, as they sit now. That the route asks about the two whom she chose, and names the right new seat for each, is only tested.

**What people are told** (src/harbor.stet, src/entries.stet and src/notices.stet):
- Only a member is sent the roster, from which the harbor and the start list are drawn.
- It has just the confirmed dinghies afloat, each behind a fully crewed boat that leads no more than its cover. The rest are on the beach, in order.
- It has each boat once with its own crew, and each standby once with their offer, in order of joining. It says whether the sample's members are in the club.
- The place that's given for a dinghy is its true one: on the roster, in the reply to an entry, and when it's looked up for a mail.
- The list of whom to mail has every parent whose child was launched or beached, and everyone whose seat was changed by someone else. When the day changes, it has everyone who is still signed up. The rest of the mail is only tested: who else is on that list, that a mail is queued for each, its wording, and that it's sent.

**Approving, and the sample club** (src/drivers.stet and src/sample.stet):
- Approving a driver approves just that member, under the name that the organizer saw.
- Loading the sample sets no day, and puts nobody on the standby list.
- Removing it leaves real members their names, sign-ups and approvals, though a standby may step in. It takes away the sample's club name and notice, and no other detail. That the made-up people all go is only tested.

## What's checked, but not proved
- At each change, the store checks all the rows to see that nobody who has been removed holds a seat, an entry or an approval, or stands by. It refuses the change otherwise, so a row like that which got in by hand would stop even a sign-in.
- At each change, the store checks that nobody is both seated and standing by, and that only an approved member offers to drive. It refuses the change otherwise.
- Each removal of the sample checks that the children whom it sends back are just those whom the organizer was asked about, and is refused otherwise.
- A build doesn't start on saved rows that have an unapproved driver, two people in a seat, a seat in no boat, a standby who is seated or offers to drive unapproved, or an entry whose number wasn't given out. The proofs about places rest on that.
- The compiler checks that only the store's rules and one function can look inside an entry, and that function takes a caller who has been let in, or the member whom a mail is for. It also checks that only `people.remove` disables or removes an account, that only `people.restore` brings one back, and that no route uses the library's permission to give any role to anyone.

## What's only tested
Everything else is, including all of the page, the accounts, the refusal of a child or a hull that's entered twice, and that outsiders learn nothing. `stet test --thorough --scripts` runs the tests, some of which need Chromium.
- src/model.tests plays long runs against the server and against a model that follows the brief and the tickets word for word. They have every kind of sign-up, by members and by the organizer, and swap members, rename drivers, remove boats and members, finish the regatta, change its day and start the next. After each step it compares the roster, each boat's flock, the standbys and everyone's mail.
- The scenes beside each feature use the real page as several people, with old screens, races, lost replies and crashes.
- src/notices.tests makes the mail relay slow, takes it down for days, and has it refuse one address or all of them. A mail about sign-ups is tried until the regatta is over, and holds up no other. A parent's last mail to arrive is the true one, unless a relay still delivers one that it never confirmed.
- src/sample.tests checks where the warning about made-up people appears, and draws rosters to see that removing the sample names just those who go back.
- src/state.tests breaks the store's rules on purpose.
- src/access.tests tries each route as a stranger, a newcomer and another member.
- test/print_preview.py presses the start list's Print button in Chromium, with 190 entries and 100 standbys, and reads every sheet.
- test/big_regatta.py gives the built server 500 entries, 200 standbys and a swap for each of those into one seat, eight at a time, and restarts it. Then it mails them all a new day, through a relay that refuses half of them at first.

## Finding your way
Start at src/state.stet for the data and its rules, src/lineup.stet for who is afloat, src/stepping_in.stet for which standby fills a seat, src/swaps.stet for swapping two members, and src/access.stet for who may do what. src/harbor.stet is the query behind the picture, which is drawn from site/src/harbor_screen.stet.

The page uses Stet's look, data table, dialogs, toasts, menus, tooltips, combobox, avatars and icons. It leaves out extra/sortable, because nobody may reorder the queue or the standby list, and tabs, because each screen has an address of its own. The start list draws all of its tables' rows itself, so that they're all printed. The boats and the jetty are drawn by hand, since no icon shows who is aboard.

## Putting it online
A release from before the standby list won't open data that this one has saved, so back it up before you upgrade.

For a hosting service, run `stet release --verify --target x86_64-linux-gnu` and then `stet deploy docker`, which adds a Dockerfile and out/backup. Ship everything in out/, and give it these settings. `stet doc DEPLOY BACKUPS` has the rest.
- HOST=0.0.0.0 serves other machines, and PORT is 8080 by default. HOSTS lists the names that people call it by, separated by commas, such as notes.example.com or a router's nas.lan or nas.fritz.box. The server refuses any other, apart from an address or a local name such as localhost.
- STET_BEHIND_PROXY=https says that a proxy in front of it handles TLS. With no proxy, as on a local network, set it to `none`. Passwords and cookies then travel unencrypted.
- DATA is the folder that it saves in, which has to be on a disk that lasts. After the first start, set DATA_THERE=1, so that it won't start empty if that disk is missing. Back it up with `out/backup --from FOLDER --to NEW_FOLDER`, and never with cp.
- ADMIN_EMAIL and ADMIN_PASSWORD add an organizer. Use an address that's yours, since its mail can reset the password. If no organizer can sign in, a new address adds another.
- SMTP is the mail relay's HOST:PORT, and SMTP_LOGIN is user:password@HOST if it needs a login. MAIL_FROM is the sender's address, and SITE_URL is where a mail's links lead.
