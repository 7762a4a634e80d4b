# Safety Boat Roster

A sign-up for a club's junior regatta, where racing places depend on safety crews. Members enter a dinghy, or take a seat as a safety boat's driver or helper. Each boat with both seats filled launches six more dinghies from the beach, and each empty seat says whose children it would get afloat. Parents are emailed when a child is launched or sent back, and there's a start list to print for the day.

## Starting it
It's written in Stet, and needs Node 22.15 or later to develop.

    ADMIN_EMAIL=you@example.com ADMIN_PASSWORD='a long password' stet run --watch

Open http://127.0.0.1:8081, and sign in with those as the organizer. Press **Load the sample club** to try Puffin Bay Sailing Club, or add your own boats under **Set up**. To try it as a parent, create an account in another browser, and let them in under **People**. `stet run` prints each email in place of sending it, including the code for joining.

Organizers can make other organizers, and any of them can demote or remove another. NOTES.md has the rules, and who may see and do what.

## What's proved
`stet prove --thorough` proves these, taking Stet's store on trust.

For every mutation (src/state.stet):
- Nobody but an organizer changes someone else's seat or entries, or changes their own once the regatta is over. Just when it's over is only tested.
- Only an approved member is in a driver's seat, and only an organizer approves drivers or changes the regatta and its boats.
- A new entry is numbered after every earlier one, which is its place in the queue, and never passes to another member.

For the functions that decide (src/lineup.stet and src/seats.stet):
- No more dinghies are confirmed than the boats with both seats filled cover, and nobody waits while there's a free place.
- When there are fewer places, the last dinghies to be confirmed go to the front of the beach, in their order.
- Filling a seat launches just the entries that were worked out for it while it was empty.
- The check on a volunteer accepts them just when the boat exists, the seat is empty, they have no other, and they're approved if it's the driver's.

Nobody can hold two seats, since a seat is saved under its holder's id, and a unique index keeps two people out of one seat. The compiler checks that only one function can look inside an entry, and that takes a member who has been let in.

## What's only tested
Everything else is, including the query that turns those answers into boats and names, all of the page, the emails, the accounts, and that outsiders learn nothing. `stet test --thorough --scripts` runs the tests, one of which needs Chromium.
- src/model.tests plays long runs of sign-ups against the server and against a model that follows the brief word for word.
- The scenes beside each feature use the real page as several people, with old screens, races, lost replies and crashes.
- src/access.tests tries each route as a stranger, a newcomer and another member.
- test/big_regatta.py gives the built server 500 entries, eight at a time, and restarts it.

## Finding your way
Start at src/state.stet for the data and its rules, src/lineup.stet for who is afloat, and src/access.stet for who may do what. src/harbor.stet is the query behind the picture, which is drawn from site/src/harbor_screen.stet.

The page uses Stet's look, data table, dialogs, toasts, menus, tooltips, combobox, avatars and icons. It leaves out extra/sortable, because nobody may reorder the queue, and tabs, because each screen has an address of its own. The boats are drawn by hand, since no icon shows who is aboard.

## Putting it online
For a hosting service, run `stet release --verify --target x86_64-linux-gnu` and then `stet deploy docker`, which adds a Dockerfile and out/backup. Ship everything in out/, and give it these settings. `stet doc DEPLOY BACKUPS` has the rest.
- HOST=0.0.0.0 serves other machines, and PORT is 8080 by default. HOSTS lists the names that people call it by, separated by commas, such as notes.example.com or a router's nas.lan or nas.fritz.box. The server refuses any other, apart from an address or a local name such as localhost.
- STET_BEHIND_PROXY=https says that a proxy in front of it handles TLS. With no proxy, as on a local network, set it to `none`. Passwords and cookies then travel unencrypted.
- DATA is the folder that it saves in, which has to be on a disk that lasts. After the first start, set DATA_THERE=1, so that it won't start empty if that disk is missing. Back it up with `out/backup --from FOLDER --to NEW_FOLDER`, and never with cp.
- ADMIN_EMAIL and ADMIN_PASSWORD add an organizer. Use an address that's yours, since its mail can reset the password. If no organizer can sign in, a new address adds another.
- SMTP is the mail relay's HOST:PORT, and SMTP_LOGIN is user:password@HOST if it needs a login. MAIL_FROM is the sender's address, and SITE_URL is where a mail's links lead.
