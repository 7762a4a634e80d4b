import calls { Seen }
import tasks
import test_tabs { BrowserTab, css }
import server/scenarios { TestClient, checkpoint, kill, start, wait }
import ./anns_club { one_crew }
import ./drivers
import ./harbor
import ./main { play }
import ./people
import ./sample
import ./scenes {
  add_boat, afloat, approved, as_candidate, as_listed, beach, boat, crew, crewed_boat, empty_seat,
  enter_all, id_of, invited, keep_sign_ups_for, mailed, names, remove_sample, rename, sample_club,
  set_cover, stand_by, take_seat, told, vacancy,
}
import ./standbys

with scenarios, test_tabs

// What an empty seat tells this reader: who would step in beside them, and who would get afloat.
fn promise(reader: TestClient, boat_name: Str, post: Post) -> Text {
  seat = vacancy(reader, boat_name, post)
  ([seat.standby else "nobody"] + names(seat.launches)).join(" ")
}

test "a standby steps in beside the first to board an empty boat, as its seat said" {
  how = each("take", "assign", "move")
  play(() => {
    club = one_crew()
    gull = copy boat(club.ann, "Gull").id
    if how == "move" {
      club.di.send(Server.seats.take_seat(add_boat(club.organizer, "Skua"), :helper))
    }

    stand_by(club.flo, :help)
    expect club.aboard("Gull") == "- -"
    expect promise(club.di, "Gull", :driver) == "Flo Zoe Sam"
    expect promise(club.di, "Gull", :helper) == "nobody"

    since = checkpoint()
    match how {
      "take" => take_seat(club.di, "Gull", :driver)
      "assign" => club.organizer.send(Server.seats.assign(gull, :driver, id_of(club.di)))
      else => club.di.send(Server.seats.move(gull, :driver))
    }

    expect club.aboard("Gull") == "Di Flo Zoe Sam" and club.standing_by().is_empty()
    expect mailed(since).join(" ") == if how == "assign" { "ann di flo" } else { "ann flo" }
    expect told("flo", since) == ["You have no dinghy entered.", "You're Gull's helper."]
  })
}

test "the reader isn't their own standby, and someone who joins the list steps in at once" {
  play(() => {
    club = one_crew()
    stand_by(club.di, :drive)
    for post in Post.all {
      expect promise(club.ed, "Gull", post) == "Di Zoe Sam"
      expect promise(club.di, "Gull", post) == "nobody"
    }

    take_seat(club.di, "Gull", :driver)
    expect club.standing_by().is_empty() and afloat(club.ann) == ["Mia", "Leo"]
    since = checkpoint()
    expect club.flo.send(Server.standbys.join(:help)) == "Gull's helper"
    expect club.aboard("Gull") == "Di Flo Zoe Sam" and mailed(since) == ["ann"]
  })
}

test "a driver's seat is filled before a helper's in an earlier boat" {
  play(() => {
    club = one_crew()
    empty_seat(club.bo, "Tern", :helper)
    take_seat(club.flo, "Gull", :helper)
    expect afloat(club.ann).is_empty()
    stand_by(club.di, :drive)
    expect club.aboard("Gull") == "Di Flo Mia Leo" and club.aboard("Tern") == "Cy -"
    stand_by(club.ed, :drive)
    expect club.aboard("Tern") == "Cy Ed Zoe Sam" and beach(club.ann) == ["Kit"]
  })
}

test "a helper's seat goes to the first who offered only to help, or else to the first" {
  has_helpers = each(true, false)
  play(() => {
    club = one_crew()
    stand_by(club.ed, :drive)
    stand_by(club.di, :drive)
    if has_helpers {
      stand_by(club.flo, :help)
      stand_by(club.ann, :help)
    }

    club.organizer.send(Server.seats.assign(boat(club.ann, "Gull").id, :driver, id_of(club.gus)))
    expect club.aboard("Gull") == if has_helpers { "Gus Flo Zoe Sam" } else { "Gus Ed Zoe Sam" }
  })
}

test "a standby steps into the sample's half-crewed boat, and into no other" {
  play(() => {
    ((ann, _), (bo, _)) = (invited("ann"), invited("bo"))
    for member in [copy ann, copy bo] { stand_by(member, :help) }
    _ = sample_club()
    expect crew(ann, "Clementine", :helper).is_me and afloat(ann).size == 18
    expect ann.send(Server.harbor.get()).standbys.map(it => it.name) == ["bo"]
  })
}

// ## Replacing someone

fn ask_to_give_up(member: TestClient, boat_name: Str) -> BrowserTab {
  tab = member.open_tab("/")
  tab.click(css(".my-sign-ups [aria-label='Give up your seat in {boat_name}']"))
  tab
}

const mia_and_leo_go_back = "Mia and Leo will go back to the beach, at the front of the queue."

test "a standby replaces a helper, as the question said, and no child moves" {
  play(() => {
    club = one_crew()
    stand_by(club.di, :drive)
    stand_by(club.flo, :help)
    (tab, since) = (ask_to_give_up(club.bo, "Tern"), checkpoint())
    expect tab.texts(css("dialog p")) == ["Flo will step in, so nobody will lose a racing place."]
    tab.click("Give it up")
    expect club.aboard("Tern") == "Cy Flo Mia Leo" and club.aboard("Gull") == "- -"
    expect club.standing_by() == ["Di to drive or help"] and mailed(since) == ["flo"]

    empty_seat(club.flo, "Tern", :helper)
    expect club.aboard("Tern") == "Cy Di Mia Leo"
    expect ask_to_give_up(club.di, "Tern").texts(css("dialog p")) == [mia_and_leo_go_back]
  })
}

test "a seat isn't given up if the standby whom the question named has stood down" {
  has_another = each(false, true)
  play(() => {
    club = one_crew()
    stand_by(club.flo, :help)
    if has_another { stand_by(club.di, :help) }
    tab = ask_to_give_up(club.bo, "Tern")
    expect tab.has_text(css("dialog"), "Flo will step in")
    club.flo.send(Server.standbys.stand_down(id_of(club.flo)))
    wait(5s)
    tab.click("Give it up")
    expect tab.has_text(css("body"), "changed since") and club.aboard("Tern") == "Cy Bo Mia Leo"
    tab.click(css(".my-sign-ups button"))
    expect tab.has_text(
      css("dialog"),
      if has_another { "Di will step in" } else { mia_and_leo_go_back },
    )
  })
}

test "the first boat keeps its flock when the organizer unseats its driver, and she's told so" {
  is_removal = each(false, true)
  play(() => {
    club = one_crew()
    stand_by(club.flo, :help)
    take_seat(club.di, "Gull", :driver)
    stand_by(club.ed, :drive)
    wait(20s)
    (office, since) = (club.organizer.open_tab("/people"), checkpoint())
    if is_removal {
      office.click("More for Cy")
      office.click("Remove from the club")
      expect office.has_text(css("dialog"), "given up. Ed will step in.")
      office.click("Remove")
    } else {
      office.click("Cy may drive")
      expect office.is_visible(
        "They're Tern's driver. Ed will step in, so nobody will lose a racing place."
      )
      office.click("Take away approval")
    }

    expect club.aboard("Tern") == "Ed Bo Mia Leo" and club.aboard("Gull") == "Di Flo Zoe Sam"
    expect club.standing_by().is_empty()
    expect mailed(since).join(" ") == if is_removal { "ed" } else { "cy ed" }

    // It still does when a replacement is replaced.
    stand_by(club.ann, :help)
    empty_seat(club.bo, "Tern", :helper)
    stand_by(club.bo, :help)
    empty_seat(club.ann, "Tern", :helper)
    expect club.aboard("Tern") == "Ed Bo Mia Leo"
  })
}

test "an approval isn't taken away if the standby whom she was promised has gone" {
  play(() => {
    club = one_crew()
    stand_by(club.ed, :drive)
    revoking = Server.drivers.revoke(as_listed(club.organizer, id_of(club.cy)))
    rename(club.ed, "Ed", "Ted")
    expect club.organizer.send(revoking) fails e and e.message.contains("changed since you saw it")
  })
}

test "nobody drives on an offer to help, until they change it" {
  play(() => {
    club = one_crew()
    (organizer, di_id, ed_id) = (club.organizer, id_of(club.di), id_of(club.ed))
    stand_by(club.di, :drive)
    stand_by(club.ed, :drive)
    stand_by(club.flo, :help)
    rename(club.di, "Di", "Dee")
    organizer.send(Server.drivers.approve(as_candidate(organizer, di_id)))
    organizer.send(Server.people.remove(as_listed(organizer, ed_id)))
    organizer.send(Server.people.restore(ed_id))
    empty_seat(club.cy, "Tern", :driver)
    expect club.aboard("Tern") == "- Bo" and beach(club.ann)[..3] == ["Mia", "Leo", "Zoe"]

    expect club.di.send(Server.standbys.change_offer(di_id, :drive)) == "Tern's driver"
    expect club.aboard("Tern") == "Dee Bo Mia Leo" and club.standing_by() == ["Flo to help"]
  })
}

test "when both of a crew count on one standby at once, one is replaced and the other stays" {
  play(() => {
    club = one_crew()
    stand_by(club.di, :drive)
    kill()
    start([])
    (members, seen) = ([copy club.cy, copy club.bo], Post.all.map(it => crew(club.ann, "Tern", it)))
    expect seen.all(it => it.standby == "Di")
    simulate(only: [], () => {
      since = checkpoint()
      statuses = tasks.map_index(2, i => {
        members[i].post_call(Server.seats.give_up(Seen.of(seen[i].holding))).status()
      })

      expect statuses.count(it => it < 300) == 1 and statuses.all(it => it < 500)
      expect club.aboard("Tern")
        == if statuses[0] < 300 { "Di Bo Mia Leo" } else { "Cy Di Mia Leo" }
      expect mailed(since) == ["di"]
    })
  })
}

test "removing the sample allows for a standby, who steps in only beside a real volunteer" {
  play(() => {
    (organizer, (ann, _), (di, _)) = (sample_club(), invited("ann"), approved("di"))
    take_seat(ann, "Clementine", :helper)
    _ = crewed_boat("Tern", "cy", "bo")
    for i in 0..13 { enter_all(ann, ["Sailor {i}"]) }
    set_cover(organizer, 12)
    expect organizer.send(Server.standbys.join_for("sample-kate", :drive)) is none
    stand_by(di, :drive)
    expect organizer.send(Server.sample.returning()).is_empty()
    remove_sample(organizer)
    shown = ann.send(Server.harbor.get())
    expect shown.crewed.map(it => "{it.name} {it.flock.size}") == ["Clementine 12", "Tern 1"]
    expect crew(di, "Clementine", :driver).is_me and shown.standbys.is_empty()
  })
}

// ## After the day

test "nobody steps in once the regatta is over, until it's postponed" {
  is_kept = each(true, false)
  play(() => {
    club = one_crew()
    stand_by(club.flo, :help)
    (office, since) = (club.finish(), checkpoint())
    bo = crew(club.organizer, "Tern", :helper)
    expect bo.standby is none and names(bo.returning) == ["Mia", "Leo"]
    expect promise(club.organizer, "Gull", :driver) == "nobody"
    empty_seat(club.organizer, "Tern", :helper)
    expect club.aboard("Tern") == "Cy -" and mailed(since).is_empty()

    office.type("Day", "2027-03-20")
    office.click("Save")
    expect office.is_visible("This regatta has 5 entries, 1 seat and 1 standby.")
    office.click(if is_kept { "Keep the sign-ups" } else { "It's the next regatta" })
    expect club.standing_by().is_empty()
    if is_kept {
      expect club.aboard("Tern") == "Cy Flo Mia Leo" and mailed(since) == ["ann", "cy", "flo"]
      expect told("ann", since)?.get(1) == "Mia has a racing place."
    } else {
      expect club.aboard("Tern") == "- -"
        and beach(club.ann).is_empty()
        and mailed(since).is_empty()
    }
  })
}

test "a postponement fills drivers' seats and then helpers', each in the order of the boats" {
  play(() => {
    club = one_crew()
    (organizer, office) = (club.organizer, club.finish())
    empty_seat(organizer, "Tern", :helper)
    (skua, auk) = (add_boat(organizer, "Skua"), add_boat(organizer, "Auk"))
    organizer.send(Server.seats.assign(auk, :helper, id_of(club.bo)))
    organizer.send(Server.seats.assign(skua, :helper, id_of(club.ann)))
    organizer.send(Server.seats.assign(boat(organizer, "Gull").id, :driver, id_of(club.ed)))
    _ = organizer.send(Server.standbys.join_for(id_of(club.flo), :help))
    _ = organizer.send(Server.standbys.join_for(id_of(club.di), :drive))
    expect afloat(club.ann).is_empty()

    keep_sign_ups_for(office, "2027-03-20")
    expect ["Tern", "Gull", "Skua", "Auk"].map(it => club.aboard(it))
      == ["Cy Flo Zoe Sam", "Ed -", "Di Ann Mia Leo", "- Bo"]
  })
}
