import test_tabs { css }
import server/scenarios { anonymous, kill, start, wait }
import ./anns_club { two_crews }
import ./main { play }
import ./scenes {
  afloat, beach, boat, crewed_boat, dinghy_of, enter_all, entry_of, id_of, invited, joined,
  sample_club, set_cover, shown_on_beach, signed_in,
}

with scenarios, test_tabs

test "an edit keeps a dinghy's place, and entering again goes to the back" {
  play(() => {
    (ann, _) = invited("ann")
    enter_all(ann, ["Mia", "Tom", "Zoe"])
    mia = entry_of(ann, "Mia")
    renaming = Server.entries.update(mia.number, Edit.of(mia.dinghy, dinghy_of("Amelia")))
    _ = signed_in("organizer").send(renaming)
    ann.send(Server.entries.withdraw(Seen.of(entry_of(ann, "Tom"))))
    expect ann.send(Server.entries.enter(dinghy_of("Tom"))) == :beach(3)
    expect beach(ann) == ["Amelia", "Zoe", "Tom"]
  })
}

test "a parent can't hand a place to another child, though the organizer can rename one" {
  play(() => {
    _ = crewed_boat("Tern", "cy", "di")
    ((ann, _), (bo, _), organizer) = (invited("ann"), invited("bo"), signed_in("organizer"))
    set_cover(organizer, 1)
    mia = Dinghy { sailor: "Mia", class: :optimist, sail_number: "6412" }
    _ = ann.send(Server.entries.enter(mia))
    enter_all(bo, ["Leo"])

    number = entry_of(ann, "Mia").number
    zoe = Dinghy { sailor: "Zoe", class: :topper, sail_number: "900" }
    expect ann.send(Server.entries.update(number, Edit.of(mia, zoe))) fails e
      and e.message == "Only an organizer can change the sailor's name."
    expect entry_of(ann, "Mia").dinghy == mia

    in_capitals = Dinghy { ..zoe, sailor: "MIA" }
    _ = ann.send(Server.entries.update(number, Edit.of(mia, in_capitals)))
    expect entry_of(ann, "MIA").dinghy == in_capitals

    maya = Dinghy { ..zoe, sailor: "Maya" }
    _ = organizer.send(Server.entries.update(number, Edit.of(in_capitals, maya)))
    expect afloat(ann) == ["Maya"] and beach(ann) == ["Leo"]
    expect boat(ann, "Tern").flock[0].is_mine
  })
}

test "an entry is changed only by its own member or an organizer" {
  play(() => {
    ((ann, ann_id), (bo, _), organizer) = (invited("ann"), invited("bo"), signed_in("organizer"))
    _ = organizer.send(Server.entries.enter_for(dinghy_of("Mia"), ann_id))
    mia = entry_of(bo, "Mia")
    renaming = Server.entries.update(mia.number, Edit.of(mia.dinghy, dinghy_of("Amelia")))
    withdrawing = Server.entries.withdraw(Seen.of(mia))
    repainting = Edit.of(mia.dinghy, Dinghy { ..mia.dinghy, color: :blue })
    expect bo.send(Server.entries.update(mia.number, repainting)) fails e and e.kind is :forbidden
    expect bo.send(renaming) fails e and e.kind is :forbidden
    expect bo.send(withdrawing) fails e
      and e.message == "Only the organizer can change someone else's sign-up."
    expect bo.send(Server.entries.enter_for(dinghy_of("Tom"), ann_id)) fails e
      and e.kind is :forbidden
    expect anonymous().send(withdrawing) fails e and e.kind is :signed_out

    _ = organizer.send(renaming)
    expect ann.send(withdrawing) fails e and e.message.contains("changed since you saw it")
    ann.send(Server.entries.withdraw(Seen.of(entry_of(ann, "Amelia"))))
    expect organizer.send(withdrawing) fails e and e.message == "That entry has been withdrawn."
  })
}

test "nothing is entered by or for someone who hasn't been let in" {
  play(() => {
    (newcomer, organizer) = (joined("cy"), signed_in("organizer"))
    expect newcomer.send(Server.entries.enter(dinghy_of("Mia"))) fails e and e.kind is :forbidden
    for id in [id_of(newcomer), "nobody"] {
      expect organizer.send(Server.entries.enter_for(dinghy_of("Mia"), id)) fails e
        and e.message == "That person isn't a member of the club."
    }
  })
}

test "neither a child nor a hull is entered twice" {
  play(() => {
    ((ann, _), (bo, _)) = (invited("ann"), invited("bo"))
    mia = Dinghy { sailor: "Mia", class: :topper, sail_number: "481" }
    _ = ann.send(Server.entries.enter(mia))
    expect ann.send(Server.entries.enter(dinghy_of(" mia"))) fails e
      and e.message == "Mia is already entered."
    expect bo.send(Server.entries.enter(Dinghy { ..mia, sailor: "Amelia" })) fails e
      and e.message == "Topper 481 is already entered, for Mia."

    // Another family may have a Mia, and another class may have a 481.
    _ = bo.send(Server.entries.enter(Dinghy { ..mia, class: :optimist }))
    expect beach(bo) == ["Mia", "Mia"]

    enter_all(bo, ["Tom"])
    tom = entry_of(bo, "Tom")
    renaming = Server.entries.update(tom.number, Edit.of(tom.dinghy, dinghy_of("Mia")))
    expect signed_in("organizer").send(renaming) fails e and e.message == "Mia is already entered."
  })
}

test "dinghies of another class may share a sail number, but a Topper's is its own in any case" {
  play(() => {
    club = two_crews(racing_on: "2027-03-06")
    pip = Dinghy { sailor: "Pip", class: :other, sail_number: "77" }
    expect club.bo.send(Server.entries.enter(pip)) == :beach(2)
    expect club.flo.send(Server.entries.enter(Dinghy { ..pip, sailor: "Una" })) == :beach(3)

    rex = Dinghy { sailor: "Rex", class: :topper, sail_number: "GBR 12" }
    val = Dinghy { sailor: "Val", class: :topper, sail_number: " gbr 12" }
    expect club.bo.send(Server.entries.enter(rex)) == :beach(4)
    expect club.flo.send(Server.entries.enter(val)) fails e
      and e.message == "Topper GBR 12 is already entered, for Rex."
    expect beach(club.ann) == ["Kit", "Pip", "Una", "Rex"]
  })
}

test "a dinghy is entered once, even if it's sent again after the server is killed" {
  play(() => {
    (ann, _) = invited("ann")
    same_call = ann.with_header("idempotency-key", "k1")
    enter_all(same_call, ["Mia"])
    kill()
    start([])
    expect same_call.send(Server.entries.enter(dinghy_of("Mia"))) == :beach(1)
    expect beach(ann) == ["Mia"]
  })
}

// ## Through the page

test "a member enters a dinghy, edits it and withdraws it" {
  play(() => {
    (organizer, (ann, _)) = (sample_club(), invited("ann"))
    tab = ann.open_tab("/")
    expect not tab.is_visible("Open Hana's entry")
    tab.click("Enter a dinghy")
    expect tab.is_visible("This dinghy will be 9th on the beach.")
    tab.type("Sailor's name", "Mia")
    tab.type("Class", "topper")
    tab.type("Sail number, if any", "48733")
    tab.click("Green")
    tab.click("Enter")
    expect tab.is_visible("Topper 48733 is already entered, for Alfie.")
    tab.type("Sail number, if any", "48734")
    tab.click("Enter")
    expect tab.texts(css(".my-sign-ups li p")) == ["Mia is 9th on the beach"]
    expect entry_of(ann, "Mia").dinghy
      == Dinghy { sailor: "Mia", class: :topper, sail_number: "48734", color: :green }

    tab.click("Open Mia's entry")
    expect tab.has_text(css("dialog .muted"), "Only an organizer can change the sailor's name.")
    tab.type("Sailor's name", " ")
    tab.click("Save")
    expect beach(ann).last() == "Mia"
    tab.type("Sailor's name", "Amelia")
    tab.click("Save")
    expect tab.texts(css(".form-error")) == ["Only an organizer can change the sailor's name."]
    tab.type("Sailor's name", "MIA")
    tab.click("Save")
    expect shown_on_beach(tab)[7..] == ["Zosia", "MIA"]

    office = organizer.open_tab("/")
    office.click("Open MIA's entry")
    expect not office.has_text(css("dialog"), "Only an organizer")
    office.type("Sailor's name", "Amelia")
    office.click("Save")
    wait(5s)
    expect shown_on_beach(tab)[7..] == ["Zosia", "Amelia"]

    tab.click("Change Amelia's entry")
    tab.click("Withdraw entry")
    tab.click("Withdraw")
    expect shown_on_beach(tab).size == 8 and tab.is_visible("You haven't entered a dinghy.")
    expect tab.count(css("dialog")) == 0
  })
}

test "an entry whose reply is lost is made once" {
  play(() => {
    tab = invited("ann").0.open_tab("/")
    tab.click("Enter a dinghy")
    tab.type("Sailor's name", "Mia")
    tab.set_network(:lost_reply(1))
    tab.click("Enter")
    wait(20s)
    expect shown_on_beach(tab) == ["Mia"] and tab.count(css("dialog")) == 0
  })
}

test "the last free place is offered, and then listed among the member's own" {
  play(() => {
    (ann, bo) = crewed_boat("Puffin", "ann", "bo")
    enter_all(bo, ["A", "B", "C", "D", "E"])
    tab = ann.open_tab("/")
    tab.click("Enter a dinghy")
    expect tab.is_visible("There's a free place, so this dinghy will go straight afloat.")
    tab.type("Sailor's name", "Mia")
    tab.click("Enter")
    expect tab.is_visible("Mia is afloat.")
    expect tab.texts(css(".my-sign-ups li p"))
      == ["Mia is afloat", "Puffin's driver covering 6 dinghies"]
  })
}
