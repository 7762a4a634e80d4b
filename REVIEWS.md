# Reviews

## 2027-01-09, of c5bfd7e
**I found no bug.**

### What I tried
- On the built server: 8,000 random steps of entering, taking and giving up seats, standing by, approving and swapping, checking the roster, each seat's promise and warning, and the flocks. Then eight callers at once through five kills, after which no parent's last mail put a child on the wrong side of the beach.
- A stranger, a newcomer, a removed member and another member on nine routes; a swap sent again after a restart; two organizers demoting each other at once, 150 times; inviting and joining at addresses in use; and data saved by ff758ca, from before the standby list.
- 2,500 members and 5,000 entries, where the harbor took 38 ms. Names with line breaks, markup, emoji and odd spaces, and days in the years 27, 9999 and 20270.
- On the page: swapping with a double press, a reload and a late request, and while a name or the other seat changed; the headline for three readers; and the harbor on a phone, a tablet and a desk.

### For the owner to decide
I saw each of these, and the likeliest to hurt is first. None breaks the brief, and NOTES.md allows all but the third. They start from the swap ticket's roster: Cy and Bo in Tern with Mia and Leo, Di and Ed in Gull with Zoe and Sam, Skua empty, and Ann's Kit waiting.

1. **Nobody hears of changes made just before a postponement.** The day was March 6. On March 8 the organizer swaps Bo with Flo, empties Ed's seat, and postpones to March 20. Zoe and Sam are now on the beach for a regatta that's to come, and Flo is crew, but nobody is mailed, even of the new day. Should a postponement mail everyone who is signed up?
2. **This year's crews can still count for next year, unasked.** The day was March 6. On March 7 at 09:00 UTC she saves March 4, 2028. She isn't asked whether it's the next regatta, and the same crews and entries stand for 2028, with no mail. A regatta is only over at noon UTC on the next day, so the evening of the race is too early in most places. Should she be asked from the day itself?
3. **Mail is dropped after three days without the relay.** The relay is down when Ed gives up his seat, which beaches Zoe and Sam. If it's back after 48 hours Ann is mailed, but after 80 she never is. Should it keep trying until the regatta is over?
4. **Removing a member beaches other families' children without warning her.** The question for Bo says only that "any seat or entries of theirs will be given up". Zoe and Sam then go back to the beach. Giving up the same seat names them first.
5. **"Seat someone" may not do what its seat says.** Gus stands by to drive. Skua's driver's seat tells her that it gets Kit afloat, and that "Gus would step in as helper". She gives it to Gus, and Kit still waits.
6. **One child can hold two places in the queue.** Ann and Bo each enter Mia with no sail number, and both are accepted. So are two entries of "Another class" with one sail number, which NOTES.md doesn't mention.
7. **An organizer who stands by can be seated with no message.** She stands by to help, empties Ed's seat after the day, and postpones. She's now Gull's helper, and Zoe and Sam are afloat on that. She gets no mail, and is told only "The regatta has been saved.", though Set up lists her in Gull.

## 2027-01-09, of d73c483
**I found one bug.** I looked where the review above didn't.

### The bug: the start list's Print button leaves most of a long list off the paper
- **Input.** Crew eight boats with a cover of 12, and enter 90 dinghies. Open the start list in Chromium, in a window of 1280 by 800, and press **Print**.
- **The right answer** is all 90 children, each with their safety boat. README.md promises "a start list to print for the day", and it's how the race officer knows who is on the water.
- **What it did.** Under "Racing (90)", the print preview has the first 10 children, then "[… +80]", and then pages with no names on them.
- **A shorter way to see it.** Load the sample, enter 77 more dinghies, and press **Print**. "Waiting on the beach (85)" has only Hana, and then "[… +84]". With 81 waiting, the list isn't cut.
- It takes the page's own button, in a browser with a real print preview. With no display, start Chromium with `--ozone-platform=headless` in place of `--headless`. The whole list is printed by a `print()` from outside that button, by DevTools' `Page.printToPDF`, and by a scene's `set_printing(true)`.

### What else I tried
- Mail, on the built server with a relay of my own: ten kinds of refusal, 20 bad addresses among good ones, addresses with capitals, accents and quotes, a SITE_URL with a path, and 1,200 invitations.
- Accounts: an invitation that expired while its member had a seat; old links and sessions after a removal, a restore and a new password; and restarts with ADMIN_EMAIL naming someone who was demoted, removed, invited or already a member.
- On the page: saving again after a postponement, a cancelled question and a lost reply; two people editing one entry; dialogs left open while the roster changed; a demotion or the end of a session with a screen open; three hours with no server; and dark mode.
- In Chromium: the harbor with 3,000 entries, which took 2.5 s to open, and scrolling a start list of 220 on a phone.
- I couldn't try `stet deploy docker` or out/backup, since Stet's extra tools weren't installed.

### For the owner to decide
I saw each of these, and the likeliest to hurt is first. They start from the same roster as those above.

1. **One refusal by the relay can drop a mail for good.** Ann's last mail says that Zoe and Sam have racing places. Ed gives up his seat while the relay is answering "550 Sender quota exceeded" or "552 5.2.2 Mailbox full". Three seconds later it works again, but her mail isn't tried again, even after a restart. Only the log says so, and README.md speaks only of dropping a mail after three days. Should a refused mail be tried again?
2. **A regatta with no day is never over, so its crews count for next year.** The day is optional, and "Start the next regatta" clears it. She leaves it blank, and eleven months later saves March 4, 2028. She's asked nothing, and last spring's crews and entries stand. Should a day be required before anyone signs up?
3. **Removing a parent loses their children's places for good, and the question doesn't name them.** For Ann it says only "any seat or entries of theirs will be given up". Her five entries go, and so does a sixth that she makes while the question is open. "Restore" brings none back. Should it name the children, as giving up a seat does?
4. **Many members have no way to ask to drive.** The only button for that is on an empty driver's seat that the reader could take. Bo, who helps in a full crew, has none on any screen. Once Gus drives Skua, neither has Flo, who might want to stand by to drive. The organizer can still approve them unasked.
5. **An organizer who stands by can seat herself with "Seat someone".** She stands by to help. Skua's driver's seat tells her "Nobody gets afloat until there's a helper too", and she gives it to Gus. She's now Skua's helper and Kit is afloat on that, with no question, message or mail for her, though the harbor shows it. This is case 7 above, on an ordinary day.
