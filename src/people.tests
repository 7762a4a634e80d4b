import tasks
import test_tabs { css }
import server/scenarios { anonymous, checkpoint, day, move_clock, wait }
import ./drivers
import ./entries
import ./harbor
import ./main { play }
import ./people
import ./regatta
import ./reset
import ./scenes {
  add_boat, afloat, approved, as_candidate, as_listed, beach, boat, crew, crewed_boat, dinghy_of,
  enter_all, id_of, invited, joined, mailed_code, set_cover, signed_in, vacancy,
}

test "a newcomer sees the roster only once they've been let in" with scenarios, test_tabs {
  play(() => {
    ann = joined("ann")
    tab = ann.open_tab("/")
    expect tab.is_visible("You're nearly aboard")
    expect ann.send(Server.harbor.get()) fails e and e.kind is :forbidden

    office = signed_in("organizer").open_tab("/people")
    office.click("Let ann in")
    wait(5s)
    expect tab.is_visible("Harbor") and not tab.is_visible("You're nearly aboard")
    expect not tab.is_visible("People")
  })
}

test "an organizer invites someone, promotes them, and removes them" with scenarios, test_tabs {
  play(() => {
    (office, since) = (signed_in("organizer").open_tab("/people"), checkpoint())
    office.click("Invite a member")
    office.type("Their name", "ann")
    office.type("Their email", "ann@example.com")
    office.click("Invite")
    expect office.texts(css("td .badge")) == ["Invited", "Organizer"]
    anonymous().send(Server.reset.set_password(mailed_code("ann", since), "a-password"))
    wait(5s)

    ann = signed_in("ann")
    expect ann.send(Server.people.list()) fails e and e.kind is :forbidden
    office.click("More for ann")
    office.click("Make an organizer")
    expect ann.send(Server.people.list()).size == 2
    office.click("More for ann")
    office.click("Remove from the club")
    office.click("Remove")
    expect ann.send(Server.people.list()) fails e and e.kind is :signed_out
    office.click("More for ann")
    office.click("Restore")
    expect signed_in("ann").send(Server.account.me()).role is :member
  })
}

test "a removed organizer is restored as a member, and a newcomer as a newcomer"
    with scenarios, test_tabs {
  play(() => {
    (organizer, (_, bo_id), cy_id) = (signed_in("organizer"), invited("bo"), id_of(joined("cy")))
    organizer.send(Server.people.set_organizer(bo_id, true))
    for id in [bo_id, cy_id] {
      organizer.send(Server.people.remove(as_listed(organizer, id)))
      organizer.send(Server.people.restore(id))
    }

    expect as_listed(organizer, bo_id).value.standing is :member
    expect as_listed(organizer, cy_id).value.standing is :newcomer
    expect signed_in("cy").open_tab("/").is_visible("You're nearly aboard")
    bo = signed_in("bo")
    expect bo.open_tab("/").is_visible("Enter a dinghy")
    expect bo.send(Server.people.list()) fails e and e.kind is :forbidden
    expect bo.send(Server.regatta.setup()) fails e and e.kind is :forbidden

    // An old screen's Restore doesn't demote someone who has been made an organizer again.
    organizer.send(Server.people.set_organizer(bo_id, true))
    organizer.send(Server.people.restore(bo_id))
    expect as_listed(organizer, bo_id).value.standing is :organizer
  })
}

test "an organizer can remove another, even the first, but not themselves" with scenarios {
  play(() => {
    ((ann, ann_id), first) = (invited("ann"), signed_in("organizer"))
    first.send(Server.people.set_organizer(ann_id, true))
    expect first.send(Server.people.let_in(ann_id)) fails e and e.kind is :invalid
    ann.send(Server.people.remove(as_listed(ann, id_of(first))))
    expect first.send(Server.people.list()) fails e and e.kind is :signed_out
    expect ann.send(Server.people.remove(as_listed(ann, ann_id))) fails e and e.kind is :forbidden
    expect ann.send(Server.people.set_organizer(ann_id, false)) fails e and e.kind is :forbidden
  })
}

test "a removed member loses their seat, their approval and their entries" with scenarios {
  play(() => {
    ((ann, bo), organizer) = (crewed_boat("Puffin", "ann", "bo"), signed_in("organizer"))
    (ann_id, puffin) = (id_of(ann), copy boat(bo, "Puffin").id)
    enter_all(ann, ["Mia"])
    enter_all(bo, ["Tom"])
    organizer.send(Server.people.remove(as_listed(organizer, ann_id)))
    expect afloat(bo).is_empty() and beach(bo) == ["Tom"]
    expect organizer.send(Server.seats.assign(puffin, :driver, ann_id)) fails e
      and e.message == "That person isn't a member of the club."

    organizer.send(Server.people.restore(ann_id))
    expect vacancy(signed_in("ann"), "Puffin", :driver).seat_action is :ask_to_drive
  })
}

test "an organizer's old screen can't remove a new member, or unseat a new driver" with scenarios {
  play(() => {
    ((ann, ann_id), bo_id, organizer) =
      (approved("ann"), id_of(joined("bo")), signed_in("organizer"))
    revoking = Server.drivers.revoke(as_listed(organizer, ann_id))
    turning_away = Server.people.remove(as_listed(organizer, bo_id))
    ann.send(Server.seats.take_seat(add_boat(organizer, "Puffin"), :driver))
    organizer.send(Server.people.let_in(bo_id))
    expect organizer.send(revoking) fails e and e.message.contains("changed since you saw it")
    expect organizer.send(turning_away) fails e and e.message.contains("changed since you saw it")
  })
}

test "an organizer's sign-ups outlast a refused attempt to remove herself" with scenarios {
  play(() => {
    organizer = signed_in("organizer")
    enter_all(organizer, ["Mia"])
    expect organizer.send(Server.people.remove(as_listed(organizer, id_of(organizer)))) fails _
    expect beach(organizer) == ["Mia"]
  })
}

test "a removed volunteer's own children make room before anyone else's go back" with scenarios {
  play(() => {
    ((ann, bo), organizer) = (crewed_boat("Puffin", "ann", "bo"), signed_in("organizer"))
    _ = crewed_boat("Tern", "cy", "di")
    set_cover(organizer, 3)
    for sailor in ["A", "b", "c", "d", "E", "f", "G", "h"] {
      enter_all(if sailor == sailor.upper_ascii() { ann } else { bo }, [sailor])
    }

    expect afloat(bo).join("") == "AbcdEf" and beach(bo).join("") == "Gh"
    organizer.send(Server.people.remove(as_listed(organizer, id_of(ann))))
    expect afloat(bo).join("") == "bcd" and beach(bo).join("") == "fh"
  })
}

test "someone who signs up just as they're removed is left with nothing" with scenarios {
  play(() => {
    ((ann, ann_id), organizer) = (invited("ann"), signed_in("organizer"))
    (puffin, seen) = (add_boat(organizer, "Puffin"), as_listed(organizer, ann_id))
    simulate(only: [], () => {
      statuses = tasks.map_index(4, i => match i {
        0 => ann.post_call(Server.entries.enter(dinghy_of("Mia"))).status()
        1 => organizer.post_call(Server.people.remove(seen)).status()
        2 => ann.post_call(Server.seats.take_seat(puffin, :helper)).status()
        else => organizer.post_call(Server.entries.enter_for(dinghy_of("Tom"), ann_id)).status()
      })

      // A seat that she took first stops the removal, since the organizer hasn't seen it.
      (is_removed, is_seated) = (statuses[1] < 300, statuses[2] < 300)
      expect statuses.all(it => it < 500) and is_removed != is_seated
      expect beach(organizer).sorted() == if is_removed { [] } else { ["Mia", "Tom"] }
      expect (as_listed(organizer, ann_id).value.seat is none) == is_removed
    })
  })
}

test "an invitation that's taken back takes its sign-ups with it" with scenarios {
  play(() => {
    organizer = signed_in("organizer")
    organizer.send(Server.people.invite("Ann", "ann@example.com"))
    ann_id = copy organizer.send(Server.people.list())[1].id
    organizer.send(Server.drivers.approve(as_candidate(organizer, ann_id)))
    organizer.send(Server.seats.assign(add_boat(organizer, "Puffin"), :driver, ann_id))
    _ = organizer.send(Server.entries.enter_for(dinghy_of("Mia"), ann_id))

    // An invitation that has expired is still a member's, so it breaks no rule.
    move_clock(day * 20)
    wait(1m)
    enter_all(organizer, ["Tom"])
    organizer.send(Server.people.remove(as_listed(organizer, ann_id)))
    expect beach(organizer) == ["Tom"]
      and boat(organizer, "Puffin").berths.all(it => it.occupant is :vacancy(_))
  })
}

test "a second invitation to an address can't hand a driver's seat to someone else" with scenarios {
  play(() => {
    organizer = signed_in("organizer")
    organizer.send(Server.people.invite("Ann Lee", "lees@example.com"))
    ann_id = copy organizer.send(Server.people.list())[1].id
    organizer.send(Server.drivers.approve(as_candidate(organizer, ann_id)))
    organizer.send(Server.seats.assign(add_boat(organizer, "Puffin"), :driver, ann_id))
    expect organizer.send(Server.people.invite("Dan Lee", "Lees@example.com")) fails e
      and e.message
        == "Ann Lee is already invited at that address, and each member needs their own."

    // Her own invitation can still be sent again.
    since = checkpoint()
    organizer.send(Server.people.invite("ann lee", "lees@example.com"))
    anonymous().send(Server.reset.set_password(mailed_code("lees", since), "a-password"))
    driver = crew(signed_in("lees"), "Puffin", :driver)
    expect driver.is_me and driver.name == "Ann Lee"
  })
}
