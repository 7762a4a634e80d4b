# Reviews

## 2027-01-09, of c5bfd7e
**I found no bug.**

### What I tried
- On the built server: 8,000 random steps of entering, taking and giving up seats, standing by, approving and swapping, checking the roster, each seat's promise and warning, and the flocks. Then eight callers at once through five kills, after which no parent's last mail put a child on the wrong side of the beach.
- A stranger, a newcomer, a removed member and another member on nine routes; a swap sent again after a restart; two organizers demoting each other at once, 150 times; inviting and joining at addresses in use; and data saved by ff758ca, from before the standby list.
- 2,500 members and 5,000 entries, where the harbor took 38 ms. Names with line breaks, markup, emoji and odd spaces, and days in the years 27, 9999 and 20270.
- On the page: swapping with a double press, a reload and a late request, and while a name or the other seat changed; the headline for three readers; and the harbor on a phone, a tablet and a desk.

### For the owner to decide
I saw each of these, and the likeliest to hurt is first. None breaks the brief, and NOTES.md allows all but the third. They start from the swap ticket's roster: Cy and Bo in Tern with Mia and Leo, Di and Ed in Gull with Zoe and Sam, Skua empty, and Ann's Kit waiting.

1. **Nobody hears of changes made just before a postponement.** The day was March 6. On March 8 the organizer swaps Bo with Flo, empties Ed's seat, and postpones to March 20. Zoe and Sam are now on the beach for a regatta that's to come, and Flo is crew, but nobody is mailed, even of the new day. Should a postponement mail everyone who is signed up?
2. **This year's crews can still count for next year, unasked.** The day was March 6. On March 7 at 09:00 UTC she saves March 4, 2028. She isn't asked whether it's the next regatta, and the same crews and entries stand for 2028, with no mail. A regatta is only over at noon UTC on the next day, so the evening of the race is too early in most places. Should she be asked from the day itself?
3. **Mail is dropped after three days without the relay.** The relay is down when Ed gives up his seat, which beaches Zoe and Sam. If it's back after 48 hours Ann is mailed, but after 80 she never is. Should it keep trying until the regatta is over?
4. **Removing a member beaches other families' children without warning her.** The question for Bo says only that "any seat or entries of theirs will be given up". Zoe and Sam then go back to the beach. Giving up the same seat names them first.
5. **"Seat someone" may not do what its seat says.** Gus stands by to drive. Skua's driver's seat tells her that it gets Kit afloat, and that "Gus would step in as helper". She gives it to Gus, and Kit still waits.
6. **One child can hold two places in the queue.** Ann and Bo each enter Mia with no sail number, and both are accepted. So are two entries of "Another class" with one sail number, which NOTES.md doesn't mention.
7. **An organizer who stands by can be seated with no message.** She stands by to help, empties Ed's seat after the day, and postpones. She's now Gull's helper, and Zoe and Sam are afloat on that. She gets no mail, and is told only "The regatta has been saved.", though Set up lists her in Gull.
