import tasks
import test_tabs { css }
import server/scenarios { power_loss, start, wait }
import ./drivers
import ./main { play }
import ./scenes {
  add_boat, afloat, approved, as_candidate, as_listed, beach, boat, crew, crewed_boat, empty_seat,
  enter_all, in_boat, invited, names, sample_club, shown_on_beach, signed_in, vacancy,
}

with scenarios, test_tabs

const alphabet: [Str] = ["A", "B", "C", "D", "E", "F", "G", "H", "I", "J", "K", "L", "M", "N"]

test "when the first crew loses someone, it's the last confirmed who go back, in their order" {
  play(() => {
    (ann, _) = crewed_boat("Puffin", "ann", "bo")
    _ = crewed_boat("Tern", "cy", "di")
    enter_all(ann, alphabet)
    expect afloat(ann).join("") == "ABCDEFGHIJKL" and beach(ann).join("") == "MN"
    expect names(crew(ann, "Puffin", :driver).returning).join("") == "GHIJKL"

    empty_seat(ann, "Puffin", :driver)
    power_loss()
    start([])
    expect afloat(ann).join("") == "ABCDEF" and beach(ann).join("") == "GHIJKLMN"
    expect names(vacancy(ann, "Puffin", :driver).launches).join("") == "GHIJKL"
  })
}

test "a seat launches nobody while the other is empty too" {
  play(() => {
    (puffin, (ann, _)) = (add_boat(signed_in("organizer"), "Puffin"), invited("ann"))
    enter_all(ann, ["Mia"])
    expect vacancy(ann, "Puffin", each(:driver, :helper)).launches.is_empty()
    ann.send(Server.seats.take_seat(puffin, :helper))
    expect beach(ann) == ["Mia"] and names(vacancy(ann, "Puffin", :driver).launches) == ["Mia"]
  })
}

test "nobody holds two seats, even if the organizer assigns them" {
  play(() => {
    ((ann, ann_id), organizer) = (approved("ann"), signed_in("organizer"))
    (puffin, tern) = (add_boat(organizer, "Puffin"), add_boat(organizer, "Tern"))
    ann.send(Server.seats.take_seat(puffin, :driver))
    for boat_id in [puffin, tern] {
      expect ann.send(Server.seats.take_seat(boat_id, :helper)) fails e
        and e.message == "ann already has a seat, and nobody can hold two."
      expect organizer.send(Server.seats.assign(boat_id, :helper, ann_id)) fails e
        and e.kind is :invalid
    }
  })
}

test "a member drives only between being approved and having that taken away" {
  play(() => {
    ((ann, ann_id), organizer) = (invited("ann"), signed_in("organizer"))
    puffin = add_boat(organizer, "Puffin")
    driving = Server.seats.take_seat(puffin, :driver)
    ann.send(Server.drivers.ask())
    expect ann.send(Server.drivers.approve(as_candidate(organizer, ann_id))) fails e
      and e.kind is :forbidden
    expect ann.send(driving) fails e and e.message == "ann hasn't been approved to drive."
    expect organizer.send(driving) fails e and e.kind is :forbidden
    expect organizer.send(Server.seats.assign(puffin, :driver, ann_id)) fails e
      and e.kind is :forbidden

    organizer.send(Server.drivers.approve(as_candidate(organizer, ann_id)))
    ann.send(Server.drivers.ask())
    expect organizer.send(Server.drivers.decline(ann_id)) fails e and e.kind is :invalid
    ann.send(driving)
    organizer.send(Server.drivers.revoke(as_listed(organizer, ann_id)))
    expect vacancy(ann, "Puffin", :driver).seat_action is :ask_to_drive
  })
}

test "a seat is emptied only by its holder or an organizer, who has seen what that costs" {
  play(() => {
    (ann, bo) = crewed_boat("Puffin", "ann", "bo")
    giving_up = Server.seats.give_up(Seen.of(crew(ann, "Puffin", :driver).holding))
    expect bo.send(giving_up) fails e and e.kind is :forbidden
    enter_all(bo, ["Mia"])
    expect ann.send(giving_up) fails e and e.message.contains("changed since you saw it")
    empty_seat(signed_in("organizer"), "Puffin", :driver)
    expect ann.send(giving_up) fails e and e.message == "That seat has already been given up."
    expect beach(bo) == ["Mia"]
  })
}

test "half a crew may move to another boat, but a whole crew's member may not" {
  play(() => {
    ((ann, _), (bo, _), organizer) = (approved("ann"), invited("bo"), signed_in("organizer"))
    (puffin, tern) = (add_boat(organizer, "Puffin"), add_boat(organizer, "Tern"))
    enter_all(bo, ["Mia"])
    ann.send(Server.seats.take_seat(puffin, :driver))
    bo.send(Server.seats.take_seat(tern, :helper))
    expect ann.send(Server.seats.move(puffin, :helper)) fails e and e.kind is :invalid
    expect bo.send(Server.seats.move(puffin, :driver)) fails e and e.kind is :invalid
    expect crew(bo, "Tern", :helper).is_me

    bo.send(Server.seats.move(puffin, :helper))
    expect afloat(bo) == ["Mia"] and vacancy(bo, "Tern", :helper).seat_action is :nothing
    expect ann.send(Server.seats.move(tern, :driver)) fails e and e.kind is :invalid
  })
}

test "when two members each grab two seats at once, each gets one" {
  play(() => {
    (members, organizer) = ([invited("ann").0, invited("bo").0], signed_in("organizer"))
    boat_ids = [add_boat(organizer, "Puffin"), add_boat(organizer, "Tern")]
    simulate(only: [], () => {
      statuses = tasks.map_index(4, i => {
        members[i / 2].post_call(Server.seats.take_seat(boat_ids[i % 2], :helper)).status()
      })

      expect statuses.count(it => it < 300) == 2 and statuses.all(it => it < 500)
      expect ["Puffin", "Tern"].map(it => crew(organizer, it, :helper).name).sorted()
        == ["ann", "bo"]
    })
  })
}

// ## Through the page

test "a volunteer launches just whom the seat named, and is told who goes back if they leave" {
  play(() => {
    (_, (ann, _)) = (sample_club(), invited("ann"))
    tab = ann.open_tab("/")
    promised = in_boat(tab, "Clementine", ".launches b")
    tab.click("Take this seat, as Clementine's helper")
    expect tab.is_visible("You're Clementine's helper. Thank you!")
    expect in_boat(tab, "Clementine", ".flock b") == promised
    expect shown_on_beach(tab) == ["Finn", "Zosia"]
    expect tab.texts(css(".my-sign-ups li p")) == ["Clementine's helper covering 6 dinghies"]
    expect tab.count(css(".vacant button")) == 0 and tab.count(css(".filled button")) == 1

    tab.click(css(".my-sign-ups button"))
    expect tab.has_text(css("dialog"), "Hana, Alfie, Callum, Layla, Ethan, and Poppy will go back")
    tab.click("Give it up")
    expect shown_on_beach(tab) == promised + ["Finn", "Zosia"]
  })
}

test "a volunteer who is alone in a boat is offered a move, and must ask before driving" {
  play(() => {
    (_, (ann, _)) = (sample_club(), invited("ann"))
    tab = ann.open_tab("/")
    tab.click("Ask to be approved, as Satsuma's driver")
    expect tab.is_visible("You've asked the organizer to approve you.")
    tab.click("Take this seat, as Satsuma's helper")
    expect tab.texts(css(".my-sign-ups li p")) == ["Satsuma's helper waiting for a driver"]
    tab.click("Move to this seat, as Clementine's helper")
    expect in_boat(tab, "Clementine", ".seat b") == ["Rosa Delgado", "You"]
  })
}

test "someone whose screen is out of date is told that the seat has gone" {
  play(() => {
    (_, (ann, _), (bo, _)) = (sample_club(), invited("ann"), invited("bo"))
    (tab, clementine) = (ann.open_tab("/"), copy boat(bo, "Clementine").id)
    tab.set_network(:late_request(5s))
    tab.click("Take this seat, as Clementine's helper")
    bo.send(Server.seats.take_seat(clementine, :helper))
    expect test_tabs.becomes_true(10s, () => tab.is_visible("Someone has just taken that seat."))
    wait(10s)
    expect crew(bo, "Clementine", :helper).is_me
  })
}

test "a seat isn't given up if the cost changes while the question is open" {
  play(() => {
    (ann, bo) = crewed_boat("Puffin", "ann", "bo")
    tab = ann.open_tab("/")
    tab.click(css(".my-sign-ups button"))
    expect tab.is_visible("Nobody will lose a racing place.")
    enter_all(bo, ["Mia"])
    wait(20s)
    tab.click("Give it up")
    expect tab.has_text(css("body"), "changed since") and afloat(bo) == ["Mia"]

    enter_all(bo, ["Tom"])
    wait(5s)
    tab.click(css(".my-sign-ups button"))
    expect tab.has_text(css("dialog"), "Mia and Tom will go back")
    tab.click("Give it up")
    expect beach(bo) == ["Mia", "Tom"]
  })
}
