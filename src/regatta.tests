import test_tabs { BrowserTab, css }
import server/scenarios {
  Checkpoint, TestClient, checkpoint, day, kill, move_clock, set_peer, start, wait,
}
import ../share/club { Post, sample_warning }
import ./anns_club { Club, one_crew, two_crews }
import ./entries
import ./harbor
import ./main { play }
import ./people
import ./scenes {
  add_boat, afloat, beach, crewed_boat, dinghy_of, empty_seat, enter_all, entry_of, headline, id_of,
  invited, keep_sign_ups_for, mailed, sample_club, set_day, signed_in, stand_by, take_seat, told,
  vacancy,
}
import ./seats

with scenarios, test_tabs

test "the organizer sets the regatta's details, but not a day that has passed" {
  play(() => {
    tab = signed_in("organizer").open_tab("/setup")
    tab.type("Club", "Heron Water")
    tab.type("Notice to members", "Bring a flask.")
    tab.type("Day", "2026-05-01")
    tab.click("Save")
    expect tab.is_visible("That day has already passed.")
    tab.type("Day", "2027-05-01")
    tab.click("Save")

    theirs = invited("ann").0.open_tab("/")
    expect theirs.is_visible("Heron Water · Saturday, May 1, 2027")
    expect theirs.is_visible("Bring a flask.")
    theirs.visit("/setup")
    expect not theirs.is_visible("Safety cover")
  })
}

test "changing the cover says who it would move, and then moves them" {
  play(() => {
    organizer = sample_club()
    tab = organizer.open_tab("/setup")
    tab.type("Dinghies for each crewed boat", "12")
    expect tab.is_visible("That would launch 8 dinghies.")
    tab.type("Dinghies for each crewed boat", "5")
    expect tab.is_visible("That would send 2 dinghies back to the beach.")
    tab.click("Change the cover")
    expect afloat(organizer).size == 10 and beach(organizer)[..3] == ["Kuba", "Emeka", "Hana"]
  })
}

// ## Starting the next regatta

test "sign-ups close after the day, and open again for the next regatta" {
  play(() => {
    (ann, _) = crewed_boat("Puffin", "ann", "bo")
    enter_all(ann, ["Mia"])
    office = signed_in("organizer").open_tab("/setup")
    keep_sign_ups_for(office, "2027-03-06")
    move_clock(day * 7)

    tab = ann.open_tab("/")
    expect headline(tab).starts_with("This regatta is over.") and tab.count(css("main button")) == 0
    expect ann.send(Server.entries.enter(dinghy_of("Tom"))) fails e
      and e.message == "This regatta is over, so its sign-ups have closed."
    expect ann.send(Server.entries.withdraw(Seen.of(entry_of(ann, "Mia")))) fails e
      and e.kind is :forbidden
    expect empty_seat(ann, "Puffin", :driver) fails e and e.kind is :forbidden

    office.click("Start the next regatta")
    expect office.is_visible("This clears 1 entry and 2 seats, and can't be undone.")
    since = checkpoint()
    office.click("Clear the roster")
    expect mailed(since).is_empty()
    tab.reload()
    tab.click("Take this seat, as Puffin's driver")
    enter_all(ann, ["Mia"])
    expect afloat(ann).is_empty() and beach(ann) == ["Mia"]
  })
}

test "clearing a regatta that's to come mails the others who were signed up, and gives no day" {
  play(() => {
    club = two_crews(racing_on: "2027-03-06")
    enter_all(club.organizer, ["Pip"])
    stand_by(club.flo, :help)
    (office, since) = (club.organizer.open_tab("/setup"), checkpoint())
    office.click("Start the next regatta")
    expect office.is_visible("This clears 6 entries, 4 seats and 1 standby, and can't be undone.")
    office.click("Clear the roster")
    expect saved_day(club.ann) is none
    expect mailed(since) == ["ann", "bo", "cy", "di", "ed", "flo"]
    expect told("flo", since)
      == ["You have no dinghy entered.", "You have no seat in a safety boat."]
  })
}

test "neither a boat nor the roster is cleared away if someone has signed up since" {
  play(() => {
    (organizer, (ann, _)) = (sample_club(), invited("ann"))
    seen = organizer.send(Server.regatta.setup())
    ann.send(Server.seats.take_seat(seen.boats[3].id, :helper))
    expect organizer.send(Server.boats.remove(Seen.of(seen.boats[3]))) fails e
      and e.message.contains("changed since you saw it")
    expect organizer.send(Server.regatta.start_next(Seen.of(seen.sign_ups))) fails e
      and e.message.contains("changed since you saw it")
  })
}

test "a question that was left open doesn't clear the next regatta's entries" {
  play(() => {
    (organizer, (ann, _)) = (signed_in("organizer"), invited("ann"))
    enter_all(ann, ["Tom"])
    (tab, other_tab) = (organizer.open_tab("/setup"), organizer.open_tab("/setup"))
    tab.click("Start the next regatta")
    other_tab.click("Start the next regatta")
    other_tab.click("Clear the roster")
    enter_all(ann, ["Mia"])
    tab.click("Clear the roster")
    expect beach(ann) == ["Mia"] and tab.has_text(css("body"), "changed since")
  })
}

// Each of these makes that sign-up if it isn't there, and otherwise takes it away.
type Toggle = entry(Child) | seat(Post)
type Child = mia | tom
type Toggles = List<Toggle> where it.size <= 4

test "the roster is cleared just if it has the sign-ups that she saw" (toggles: Toggles) {
  play(() => {
    ((ann, bo), organizer) = (crewed_boat("Puffin", "ann", "bo"), signed_in("organizer"))
    enter_all(ann, ["mia"])
    empty_seat(bo, "Puffin", :helper)
    seen = Seen.of(organizer.send(Server.regatta.setup()).sign_ups)
    at_first: List<Toggle> = [:entry(:mia), :seat(:driver)]
    var present = copy at_first
    for toggle in toggles {
      is_there = present.has(toggle)
      flip(if toggle == :seat(:helper) { bo } else { ann }, toggle, is_there)
      if is_there { present.retain(it => it != toggle) } else { present.push(toggle) }
    }

    // One that was taken away and made again is a new sign-up.
    is_as_seen = present == at_first and not toggles.any(it => at_first.has(it))
    reply = organizer.post_call(Server.regatta.start_next(seen))
    expect (reply.status() < 300) == is_as_seen and reply.status() < 500
  })
}

fn flip(member: TestClient, toggle: Toggle, is_there: Bool) {
  match toggle {
    :entry(child) if is_there =>
      member.send(Server.entries.withdraw(Seen.of(entry_of(member, child.name))))
    :entry(child) => enter_all(member, [child.name])
    :seat(post) if is_there => empty_seat(member, "Puffin", post)
    :seat(post) => take_seat(member, "Puffin", post)
  }
}

// ## A new day

fn saved_day(member: TestClient) -> Text? {
  member.send(Server.harbor.get()).regatta.day.map(it => "{it}")
}

fn ask_about_next_spring(office: BrowserTab) {
  office.type("Title", "Spring 2028")
  office.type("Day", "2028-03-04")
  office.click("Save")
}

test "she's asked just when the day changes and there's an entry, a seat or a standby" {
  (first_day, days_later) = each(("", 0), ("2027-03-06", 0), ("2027-03-06", 6), ("2027-03-06", 7))
  new_day = each("", "2027-03-20")
  (has_entry, has_seat, has_standby) = (each(false, true), each(false, true), each(false, true))
  play(() => {
    organizer = signed_in("organizer")
    tern = add_boat(organizer, "Tern")
    office = organizer.open_tab("/setup")
    office.type("Day", first_day)
    office.click("Save")
    if has_entry { enter_all(organizer, ["Mia"]) }
    if has_seat { organizer.send(Server.seats.take_seat(tern, :helper)) }
    if has_standby { stand_by(invited("flo").0, :help) }
    move_clock(day * days_later)

    office.type("Day", new_day)
    office.click("Save")
    is_asked = new_day != first_day and (has_entry or has_seat or has_standby)
    expect office.is_visible("Keep the sign-ups") == is_asked
    expect (saved_day(organizer) else "") == if is_asked { first_day } else { new_day }
  })
}

test "she's asked on the morning after, with no day, and later, and the next regatta starts empty" {
  (first_day, days_later) = each(("2027-03-06", 6), ("", 6), ("2027-03-06", 7))
  play(() => {
    club = two_crews(racing_on: first_day)
    move_clock(day * days_later)
    (office, since) = (club.organizer.open_tab("/setup"), checkpoint())
    ask_about_next_spring(office)
    expect (saved_day(club.ann) else "") == first_day
    expect office.texts(css("dialog :is(h2, p, button)")) == [
      "The same regatta, or the next one?",
      "This regatta has 5 entries and 4 seats.",
      "If it's the same one, you can keep them. The next regatta clears them, which can't be undone.",
      "Cancel",
      "Keep the sign-ups",
      "It's the next regatta",
    ]
    office.click("Cancel")
    expect (saved_day(club.ann) else "") == first_day and mailed(since).is_empty()

    office.click("Save")
    office.click("It's the next regatta")
    expect saved_day(club.ann) == "2028-03-04"
    expect club.organizer.send(Server.regatta.setup()).sign_ups
      == (SignUps { entries: [], seats: [], standbys: [] })
    signed_up: List<Text> = ["ann", "bo", "cy", "di", "ed"]
    expect mailed(since) == if days_later == 7 { [] } else { signed_up }
  })
}

test "a finished regatta's day stays until the organizer chooses to keep the sign-ups" {
  play(() => {
    club = one_crew()
    (office, bo) = (club.finish(), club.bo)
    office.type("Notice to members", "Thank you all.")
    office.click("Save")
    expect office.count(css("dialog")) == 0
    expect bo.send(Server.harbor.get()).regatta.notice == "Thank you all."

    office.type("Day", "2027-03-20")
    office.click("Save")
    expect saved_day(bo) == "2027-03-06"
    expect office.has_text(css("dialog"), "This regatta has 5 entries and 2 seats.")
    office.click("Cancel")
    expect saved_day(bo) == "2027-03-06" and bo.send(Server.harbor.get()).is_over

    office.click("Save")
    office.click("Keep the sign-ups")
    expect saved_day(bo) == "2027-03-20" and office.count(css("dialog")) == 0
    expect club.aboard("Tern") == "Cy Bo Mia Leo"
    expect bo.send(Server.entries.enter(dinghy_of("Pip"))) == :beach(4)
  })
}

test "neither choice saves a day that has passed, and one that's to come has no next on its day" {
  play(() => {
    club = one_crew()
    (_, organizer) = (club.finish(), club.organizer)
    setup = organizer.send(Server.regatta.setup())
    (seen, was) = (Seen.of(setup.sign_ups), setup.details)
    to_the_past = Edit.of(was, Details { ..was, day: was.day?.plus_days(-1) })
    for call in [
      Server.regatta.update(to_the_past),
      Server.regatta.postpone(to_the_past),
      Server.regatta.save_as_next(seen, to_the_past),
    ] {
      expect organizer.send(call) fails e and e.message == "That day has already passed."
    }

    undated = organizer.send(Server.regatta.postpone(Edit.of(was, Details { ..was, day: none })))
    expect organizer.send(Server.regatta.save_as_next(seen, Edit.of(undated, undated))) fails e
      and e.message == "This regatta isn't over."
    expect afloat(organizer) == ["Mia", "Leo"]
  })
}

test "an open question doesn't undo another organizer's postponement" {
  play(() => {
    club = one_crew()
    (office, organizer) = (club.finish(), club.organizer)
    ask_about_next_spring(office)
    other_office = organizer.open_tab("/setup")
    keep_sign_ups_for(other_office, "2027-03-20")
    wait(5s)
    office.click(each("Keep the sign-ups", "It's the next regatta"))
    expect office.has_text(css("body"), "changed since")
    expect saved_day(organizer) == "2027-03-20" and afloat(organizer) == ["Mia", "Leo"]
  })
}

test "the next regatta has what she typed and no sign-ups, and nobody is mailed" {
  play(() => {
    club = one_crew()
    (office, organizer) = (club.finish(), club.organizer)
    since = checkpoint()
    ask_about_next_spring(office)
    office.set_network(each(:ok, :lost_reply(1)))
    office.click("It's the next regatta")
    wait(20s)
    setup = organizer.send(Server.regatta.setup())
    expect setup.sign_ups == (SignUps { entries: [], seats: [], standbys: [] })
    expect saved_day(organizer) == "2028-03-04" and setup.details.title == "Spring 2028"
    expect vacancy(club.cy, "Tern", :driver).seat_action is :take_seat
    expect mailed(since).is_empty()

    // The form goes on from what was saved.
    office.type("Day", "2028-03-11")
    office.click("Save")
    expect saved_day(organizer) == "2028-03-11"
  })
}

test "the next regatta is refused whole if there's a sign-up that she hasn't seen" {
  play(() => {
    club = one_crew()
    (office, bo) = (club.finish(), club.bo)
    club.organizer.send(Server.people.set_organizer(id_of(bo), true))
    ask_about_next_spring(office)
    enter_all(bo, ["Pip"])
    wait(5s)
    office.click("It's the next regatta")
    expect office.has_text(css("body"), "changed since")
    setup = bo.send(Server.regatta.setup())
    expect saved_day(bo) == "2027-03-06" and setup.details.title == "Spring Junior Regatta"
    expect afloat(bo) == ["Mia", "Leo"] and beach(bo) == ["Zoe", "Sam", "Kit", "Pip"]

    office.click("Save")
    expect office.has_text(css("dialog"), "6 entries and 2 seats")
    office.click("It's the next regatta")
    expect saved_day(bo) == "2028-03-04" and afloat(bo).is_empty() and beach(bo).is_empty()
  })
}

test "a regatta that's to come isn't cleared if there's a sign-up that she hasn't seen" {
  play(() => {
    club = two_crews(racing_on: each("", "2027-03-06"))
    (office, before) = (club.organizer.open_tab("/setup"), saved_day(club.ann))
    ask_about_next_spring(office)
    stand_by(club.flo, :help)
    since = checkpoint()
    office.click("It's the next regatta")
    expect office.has_text(css("body"), "changed since")
    expect saved_day(club.ann) == before and afloat(club.ann).size == 4 and mailed(since).is_empty()
  })
}

// ## Telling people of a new day

test "a first day is mailed once to each who is signed up, and a new notice to nobody" {
  play(() => {
    club = two_crews()
    stand_by(club.flo, :help)
    (office, was) = (club.organizer.open_tab("/setup"), club.ann.send(Server.harbor.get()))
    var since = checkpoint()
    keep_sign_ups_for(office, "2027-03-06")
    now = club.ann.send(Server.harbor.get())
    expect (now.crewed, now.beach, now.standbys) == (was.crewed, was.beach, was.standbys)
    expect mailed(since) == ["ann", "bo", "cy", "di", "ed", "flo"]
    for name in ["ann", "bo", "cy", "di", "ed", "flo"] {
      expect told(name, since)?.first() == "The regatta is on Saturday, March 6, 2027."
    }

    expect told("flo", since)?.last() == "You're standing by to help."

    since = checkpoint()
    office.type("Notice to members", "Bring a flask.")
    office.click("Save")
    expect office.count(css("dialog")) == 0 and mailed(since).is_empty()
    expect club.ann.send(Server.harbor.get()).regatta.notice == "Bring a flask."
  })
}

test "an earlier day is asked about and mailed, as a later one is" {
  play(() => {
    club = two_crews(racing_on: "2027-03-20")
    since = checkpoint()
    keep_sign_ups_for(club.organizer.open_tab("/setup"), "2027-03-13")
    signed_up: List<Text> = ["ann", "bo", "cy", "di", "ed"]
    expect mailed(since) == signed_up
    for name in signed_up {
      expect told(name, since)?.first() == "The regatta is on Saturday, March 13, 2027."
    }
  })
}

test "with no sign-ups, a new day asks nothing and mails nobody" {
  play(() => {
    (ann, _) = invited("Ann")
    (office, since) = (signed_in("organizer").open_tab("/setup"), checkpoint())
    office.type("Day", "2027-03-06")
    office.click("Save")
    expect mailed(since).is_empty() and saved_day(ann) == "2027-03-06"
  })
}

// On March 8 the organizer empties Ed's seat, and postpones. Returns the moment before.
fn lose_ed_and_postpone(club: Club) -> Checkpoint {
  move_clock(day * 7)
  since = checkpoint()
  empty_seat(club.organizer, "Gull", :helper)
  expect mailed(since).is_empty()
  keep_sign_ups_for(club.organizer.open_tab("/setup"), "2027-03-20")
  since
}

const march_20 = "The regatta is on Saturday, March 20, 2027."

test "a postponement tells each who is still signed up how things now stand" {
  play(() => {
    since = lose_ed_and_postpone(two_crews(racing_on: "2027-03-06"))
    expect mailed(since) == ["ann", "bo", "cy", "di"]
    expect told("di", since) == [march_20, "You have no dinghy entered.", "You're Gull's driver."]
    expect told("ann", since) == [
      march_20,
      "Mia has a racing place.",
      "Leo has a racing place.",
      "Zoe is 1st on the beach, waiting for a racing place.",
      "Sam is 2nd on the beach, waiting for a racing place.",
      "Kit is 3rd on the beach, waiting for a racing place.",
      "You have no seat in a safety boat.",
    ]
  })
}

test "an organizer who steps in as she postpones is told too" {
  play(() => {
    club = two_crews(racing_on: "2027-03-06")
    stand_by(club.organizer, :help)
    since = lose_ed_and_postpone(club)
    expect mailed(since) == ["ann", "bo", "cy", "di", "organizer"]
    expect told("organizer", since)
      == [march_20, "You have no dinghy entered.", "You're Gull's helper."]
    expect told("ann", since) is some(lines)
      and lines[3..5] == ["Zoe has a racing place.", "Sam has a racing place."]
  })
}

test "a mail that waits for the relay still gives the day after a later change" {
  (new_day, line) = each(("2027-03-20", march_20), ("", "No day is set for the regatta."))
  play(() => {
    club = two_crews(racing_on: "2027-03-06")
    since = checkpoint()
    set_peer("smtp", :down)
    set_day(club.organizer, "2027-03-13")
    set_day(club.organizer, new_day)
    empty_seat(club.organizer, "Gull", :helper)
    kill()
    start([])
    set_peer("smtp", :ok)
    wait(20m)
    expect told("ed", since)
      == [line, "You have no dinghy entered.", "You have no seat in a safety boat."]
    expect told("ann", since) is some(lines)
      and lines[0] == line
      and lines[3].starts_with("Zoe is 1st on the beach")
  })
}

test "the sample's warning comes before the day" {
  play(() => {
    (organizer, (ann, _)) = (sample_club(), invited("Ann"))
    enter_all(ann, ["Mia"])
    since = checkpoint()
    set_day(organizer, "2027-03-20")
    expect told("ann", since) is some(lines) and lines[..2] == [sample_warning, march_20]
    expect mailed(since) == ["ann"]
  })
}
