# Safety Boat Roster

This is a sign-up for a club's junior regatta, where racing places depend on safety crews. Members enter a dinghy, or take a seat as a safety boat's driver or helper. Each boat with both seats filled launches six more dinghies from the beach, unless the organizer chooses another number. Each empty seat says whose children it would get afloat.

A member with no seat can stand by, and steps in when a boat is one person short. Parents are emailed when a child is launched or sent back, and there's a start list to print for the day. SPEC.md is the brief, and NOTES.md has the rules.

## Trying it
You need Stet, and Node 22.15 or later. Start the server from this folder:

    ADMIN_EMAIL=you@example.com ADMIN_PASSWORD='a long password' stet run --watch

1. Open http://127.0.0.1:8081, and sign in with that address and password. You're the organizer.
2. Press **Load the sample club**. Twelve children are afloat, and eight wait on the beach.
3. Find the boat Clementine. Its empty helper's seat says "This seat gets 6 children afloat", and names them.
4. Press **Take this seat** there. Clementine now leads Hana, Alfie, Callum, Layla, Ethan and Poppy, and only Finn and Zosia wait.

For a real regatta, leave out the sample, and add your boats and the day under **Set up**. Invite members and approve drivers under **People**. Anyone can also create their own account, but they see nothing until you let them in there. `stet run` prints each email in place of sending it, including the code for joining.

## What's proved
`stet prove --thorough` proves the following of the server, for calls that don't panic. The proofs trust Stet's store and accounts, including who the caller is, and the checks in the next section.

**These hold for every change,** even a kind that's added later.
- Only an organizer changes the regatta or its boats, approves a driver, renames a sailor, or changes someone else's sign-up, except that a standby may step in. Once the regatta is over, members can't change their own either, except to cut an offer down to helping.
- Only an approved member is in a driver's seat. A new name ends the approval, unless it's an organizer's, and nobody renames another member.
- Nobody holds two seats, no seat holds two people, and every seat is in one of the club's boats.
- A new entry or standby joins at the back and keeps that place. An entry never passes to another member.
- An organizer can't sign up or approve a newcomer, or someone who has been removed.
- While there are sign-ups, the day changes only by an organizer's choice to keep them.
- Until the regatta is over, no change leaves a boat one person short while a suitable member stands by, if none was before.

**These hold for today's features,** so a new one needs claims of its own. Where a sign-up is said to be kept, a standby may still step in.
- **Places.** No more dinghies are confirmed than the crewed boats cover. Nobody waits while there's a free place, or while a later entry is afloat. After a withdrawal or a higher cover, free places go to the front of the beach. When a seat is given up, a boat or a member is removed, an approval is taken away or the cover is lowered, any who go back are the last who were confirmed, and go to the front in their order.
- **Entries.** A new entry beaches nobody, and an edit moves nobody. Each saves that dinghy for the right member, and touches no other.
- **Seats.** Filling a seat launches just the children, and seats any standby, whom it would name to that person at that moment. Giving one up brings in the standby, or sends back just the children, whom the question named. Removing a boat sends back as many as the organizer was warned of. A member can take a seat, move, give it up, stand by, change their offer or stand down just when NOTES.md allows it.
- **Stepping in.** The standby who is chosen is the one whose turn it is. They fill only a seat that's all that its boat lacks, in a post that they offered. Replacing someone costs no racing place.
- **Swapping.** A swap is shown and made just when NOTES.md allows it. It puts each where the other was, leaves neither standing by, and changes nobody else's sign-up. The same children stay afloat behind the same boats, and a refused swap changes nothing.
- **The organizer's other changes.** She approves just the member whom she chose, under the name that she saw. Removing a member takes away their sign-ups and approval, and everyone else keeps theirs. Starting the next regatta leaves no sign-up, and clears no entry that her screen didn't have. Keeping the sign-ups for a new day keeps them all.
- **The sample club.** Loading it sets no day, and adds no standby. Removing it takes away its club name and notice and no other detail, and real members keep their names, sign-ups and approvals.
- **What people are told.** Only a member is sent the roster. It truly gives each boat, crew, flock and standby, the beach in order, and whether the sample is loaded. The place that's given for a dinghy is its true one there, in the reply to an entry, and when it's looked up for a mail. The list of whom to mail has every parent whose child was launched or beached, everyone whose seat someone else changed, and on a new day everyone who is signed up.

## What's checked, but not proved
- The store refuses any change that would leave a removed member with a sign-up or an approval, someone both seated and standing by, or an unapproved member offering to drive. It checks every row for the first of those, so one that got in by hand would stop even a sign-in.
- A build doesn't start on saved rows that have an unapproved driver, two people in a seat, a seat in no boat, a standby who is seated or offers to drive unapproved, or an entry whose number wasn't given out.
- Each removal of the sample is refused unless it sends back just the children whom the organizer was asked about.
- The compiler checks that only the store's rules and one function, which takes a member, can look inside an entry. It also checks that only `people.remove` and `people.restore` remove an account or bring it back, and that no route uses the library's permission to give anyone any role.

## What's only tested
Everything else is only tested. In particular:
- All that the page draws, asks, sends and prints is only tested, and so are the accounts, and that outsiders learn nothing.
- So is the rest of the mail: who else is on the list, that a mail is queued for each, what it says, and that it's sent and tried again. A parent's last mail to arrive is the true one, unless a relay delivers one that it never confirmed.
- So are the moment at which a regatta is over, the refusal of a child or a hull that's entered twice, and that a fair request is accepted, where that isn't said above.
- So are the order in which standbys fill several seats, that a boat keeps its own flock when one replaces someone, and that the chosen standby is the one seated when an organizer keeps the sign-ups, takes away an approval, changes the list, or loads or removes the sample.
- So are that a swap's preview is about the two whom she chose and names the right seats, and that removing the sample removes all of its people.

`stet test --thorough --scripts` runs the tests, some of which need Chromium. The scenes beside each feature use the real page as several people, with old screens, races, lost replies, crashes and a failing mail relay. src/model.tests compares the server with a plain model after each step of long runs. src/state.tests breaks the store's rules on purpose, and src/access.tests tries each route as an outsider. The scripts in test/ give the built server 500 entries and 200 standbys, and read a long start list as Chromium prints it.

## Finding your way
The data is in src/state.stet. Its rules are in src/state/rules.stet, which also says where each of NOTES.md's rules that always hold is guarded. src/lineup.stet works out who is afloat, src/stepping_in.stet which standby fills a seat, src/access.stet who may do what, and src/notices.stet who is mailed. src/harbor.stet is the query behind the picture, which site/src/harbor_screen.stet draws. The scenes share the helpers in src/scenes.tests, and many start from the club in src/anns_club.tests.

The page uses Stet's look, data table, dialogs, toasts, menus, tooltips, combobox, avatars and icons. It leaves out extra/sortable, because nobody may reorder the queue or the standby list, and tabs, because each screen has an address of its own. The start list draws all of its tables' rows itself, so that they're all printed. The boats and the jetty are drawn by hand, since no icon shows who is aboard.

## Putting it online
Back up the data before you upgrade, since a release from before the standby list won't open what this one has saved.

For a hosting service, run `stet release --verify --target x86_64-linux-gnu` and then `stet deploy docker`, which adds a Dockerfile and out/backup. Ship everything in out/, and give it these settings. `stet doc DEPLOY BACKUPS` has the rest.
- HOST=0.0.0.0 serves other machines, and PORT is 8080 by default. HOSTS lists the names that people call it by, separated by commas, such as notes.example.com or a router's nas.lan or nas.fritz.box. The server refuses any other, apart from an address or a local name such as localhost.
- STET_BEHIND_PROXY=https says that a proxy in front of it handles TLS. With no proxy, as on a local network, set it to `none`. Passwords and cookies then travel unencrypted.
- DATA is the folder that it saves in, which has to be on a disk that lasts. After the first start, set DATA_THERE=1, so that it won't start empty if that disk is missing. Back it up with `out/backup --from FOLDER --to NEW_FOLDER`, and never with cp.
- ADMIN_EMAIL and ADMIN_PASSWORD add an organizer. Use an address that's yours, since its mail can reset the password. If no organizer can sign in, a new address adds another.
- SMTP is the mail relay's HOST:PORT, and SMTP_LOGIN is user:password@HOST if it needs a login. MAIL_FROM is the sender's address, and SITE_URL is where a mail's links lead.
