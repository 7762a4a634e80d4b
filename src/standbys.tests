import test_tabs { BrowserTab, css }
import server/scenarios { TestClient, checkpoint, kill, start, wait }
import ./anns_club { one_crew }
import ./drivers
import ./main { play }
import ./people
import ./scenes {
  as_candidate, as_listed, boat, crew, empty_seat, id_of, in_boat, joined, mailed, rename,
  set_cover, stand_by, told,
}

with scenarios, test_tabs

test "the list is in order of joining, which a new offer and a restart both keep" {
  play(() => {
    club = one_crew()
    stand_by(club.flo, :help)
    stand_by(club.di, :help)
    stand_by(club.ed, :drive)
    _ = club.di.send(Server.standbys.change_offer(id_of(club.di), :drive))
    club.flo.send(Server.standbys.stand_down(id_of(club.flo)))
    stand_by(club.flo, :help)
    kill()
    start([])
    expect club.standing_by() == ["Di to drive or help", "Ed to drive or help", "Flo to help"]
  })
}

test "only a member with no seat stands by, once, and to drive only if they're approved" {
  play(() => {
    club = one_crew()
    (flo_id, unapproved) = (id_of(club.flo), "Flo hasn't been approved to drive.")
    club.flo.send(Server.drivers.ask())
    expect stand_by(club.flo, :drive) fails e and e.message == unapproved
    expect club.organizer.send(Server.standbys.join_for(flo_id, :drive)) fails e
      and e.message == unapproved
    expect stand_by(club.bo, :help) fails e
      and e.message == "Bo already has a seat, so can't stand by."
    expect club.flo.send(Server.standbys.change_offer(flo_id, :help)) fails e
      and e.message == "That person is no longer standing by."

    stand_by(club.flo, :help)
    expect stand_by(club.flo, :help) fails e and e.message == "Flo is already standing by."
    expect club.flo.send(Server.standbys.change_offer(flo_id, :drive)) fails e
      and e.message == unapproved
    expect club.standing_by() == ["Flo to help"]
  })
}

test "only an organizer changes the list for someone else, and only for a member" {
  play(() => {
    club = one_crew()
    (di_id, newcomer) = (id_of(club.di), joined("hal"))
    for (call, list) in [
      (Server.standbys.join_for(di_id, :help), "Di to help"),
      (Server.standbys.change_offer(di_id, :drive), "Di to drive or help"),
    ] {
      expect club.ann.send(call) fails e and e.kind is :forbidden
      expect club.organizer.send(call) is none and club.standing_by() == [list]
    }

    expect club.ann.send(Server.standbys.stand_down(di_id)) fails e and e.kind is :forbidden
    club.organizer.send(Server.standbys.stand_down(di_id))
    expect club.standing_by().is_empty()
    expect stand_by(newcomer, :help) fails e and e.kind is :forbidden
    expect club.organizer.send(Server.standbys.join_for(id_of(newcomer), :help)) fails e
      and e.message == "That person isn't a member of the club."
  })
}

test "getting a seat takes a member off the list, and losing it doesn't put them back" {
  play(() => {
    club = one_crew()
    (flo_id, gull) = (id_of(club.flo), copy boat(club.ann, "Gull").id)
    stand_by(club.flo, :help)
    if each(true, false) {
      club.flo.send(Server.seats.take_seat(gull, :helper))
    } else {
      club.organizer.send(Server.seats.assign(gull, :helper, flo_id))
    }

    expect club.flo.send(Server.standbys.stand_down(flo_id)) fails e
      and e.message == "Flo is now Gull's helper, and is no longer standing by."
    empty_seat(club.flo, "Gull", :helper)
    expect club.standing_by().is_empty()
  })
}

test "losing approval turns an offer into one to help, in the same place" {
  play(() => {
    club = one_crew()
    (organizer, ed_id) = (club.organizer, id_of(club.ed))
    organizer.send(Server.drivers.approve(as_candidate(organizer, id_of(organizer))))
    for member in [copy club.di, copy club.ed, copy organizer] { stand_by(member, :drive) }
    rename(club.di, "Di", "DI")
    rename(organizer, "The organizer", "Olga")
    organizer.send(Server.drivers.revoke(as_listed(organizer, ed_id)))
    expect club.standing_by() == ["DI to drive or help", "Ed to help", "Olga to drive or help"]

    rename(club.di, "DI", "Dee")
    organizer.send(Server.drivers.approve(as_candidate(organizer, id_of(club.di))))
    organizer.send(Server.people.remove(as_listed(organizer, ed_id)))
    organizer.send(Server.people.restore(ed_id))
    expect club.standing_by() == ["Dee to help", "Olga to drive or help"]
  })
}

test "a mail says if you're standing by, and there's one when an organizer changes that" {
  play(() => {
    club = one_crew()
    var since = checkpoint()
    stand_by(club.flo, :help)
    _ = club.organizer.send(Server.standbys.join_for(id_of(club.di), :drive))
    expect mailed(since) == ["di"]
    expect told("di", since) == [
      "You have no dinghy entered.",
      "You have no seat in a safety boat.",
      "You're standing by to drive or help.",
    ]

    since = checkpoint()
    club.organizer.send(Server.drivers.revoke(as_listed(club.organizer, id_of(club.di))))
    club.organizer.send(Server.standbys.stand_down(id_of(club.flo)))
    expect mailed(since) == ["di", "flo"]
    expect told("di", since)?.last() == "You're standing by to help."
    expect told("flo", since)?.last() == "You have no seat in a safety boat."
  })
}

// ## After the day

test "after the day only an organizer changes the list, but a new name ends an offer to drive" {
  play(() => {
    club = one_crew()
    stand_by(club.flo, :help)
    stand_by(club.ed, :drive)
    (_, since) = (club.finish(), checkpoint())
    closed = "This regatta is over, so its sign-ups have closed."
    expect club.flo.send(Server.standbys.stand_down(id_of(club.flo))) fails e
      and e.message == closed
    expect club.ed.send(Server.standbys.change_offer(id_of(club.ed), :help)) fails e
      and e.message == closed
    expect stand_by(club.di, :drive) fails e and e.message == closed

    rename(club.ed, "Ed", "Ted")
    club.organizer.send(Server.standbys.stand_down(id_of(club.flo)))
    _ = club.organizer.send(Server.standbys.join_for(id_of(club.di), :drive))
    expect club.standing_by() == ["Ted to help", "Di to drive or help"] and mailed(since).is_empty()
  })
}

test "starting the next regatta counts the standbys, and clears just those that she saw" {
  play(() => {
    club = one_crew()
    stand_by(club.flo, :help)
    office = club.organizer.open_tab("/setup")
    office.click("Start the next regatta")
    expect office.is_visible("This clears 5 entries, 2 seats and 1 standby, and can't be undone.")
    stand_by(club.di, :drive)
    wait(5s)
    office.click("Clear the roster")
    expect office.has_text(css("body"), "changed since") and club.standing_by().size == 2

    office.click("Start the next regatta")
    expect office.has_text(css("dialog"), "2 seats and 2 standbys")
    office.click("Clear the roster")
    expect club.standing_by().is_empty()
  })
}

// ## Through the page

fn on_jetty(tab: BrowserTab) -> List<Text> {
  tab.texts(css(".standbys li > :is(.turn, b, small)")).chunks(3).map(it => it.join(" "))
}

test "a member stands by, changes their offer and stands down, and everyone sees it" {
  play(() => {
    club = one_crew()
    (tab, anns) = (club.di.open_tab("/"), club.ann.open_tab("/"))
    expect tab.is_visible("Nobody is standing by.")
    tab.click("Stand by")
    expect tab.has_text(css("dialog"), "You may be seated without being asked again")
    tab.type("Standing by", "to drive or help")
    tab.click("Join the list")
    stand_by(club.flo, :help)
    wait(5s)
    expect on_jetty(anns) == ["1 Di to drive or help", "2 Flo to help"]
    expect anns.texts(css(".standbys button")) == ["Stand by"]
    expect tab.texts(css(".my-sign-ups li p")) == ["You're standing by to drive or help"]
    expect tab.count(css(".has-none")) == 0 and not tab.is_visible("Stand by")

    tab.click(css(".my-sign-ups button"))
    expect tab.has_text(css("dialog"), "You may be seated without being asked again")
    tab.click("Offer only to help")
    expect on_jetty(tab) == ["1 You to help", "2 Flo to help"] and tab.count(css("dialog")) == 0
    tab.click(css(".standbys li button"))
    tab.click("Stand down")
    expect on_jetty(tab) == ["1 Flo to help"] and tab.count(css("dialog")) == 0
    expect tab.is_visible("You haven't taken a seat in a safety boat.")
  })
}

test "the page offers only what a member may do, and says if they step in at once" {
  play(() => {
    club = one_crew()
    expect club.bo.open_tab("/").count(css(".standbys button")) == 0
    empty_seat(club.bo, "Tern", :helper)
    tab = club.flo.open_tab("/")
    tab.click("Stand by")
    expect tab.texts(css("dialog option")) == ["to help"]
    tab.click("Join the list")
    expect tab.is_visible("You're Tern's helper. Thank you!") and on_jetty(tab).is_empty()

    stand_by(club.bo, :help)
    _ = club.finish()
    expect club.bo.open_tab("/").count(css("main button")) == 0
  })
}

test "the organizer adds a standby, changes their offer and stands them down" {
  play(() => {
    club = one_crew()
    stand_by(club.flo, :help)
    tab = club.organizer.open_tab("/")
    tab.click("Add a standby")
    tab.type("Who has offered?", "@")
    expect tab.texts(css("[role=option]")).map(it => Text(it.cut(' ').0))
      == ["Ann", "Di", "Ed", "Gus", "The"]
    tab.click("Di (di@example.com)")
    tab.click("Add to the list")
    tab.click("Change Di's offer")
    tab.click("Offer to drive or help")
    tab.click("Change Flo's offer")
    expect tab.texts(css("dialog footer button")) == ["Stand down", "Cancel"]
    tab.click("Stand down")
    expect on_jetty(tab) == ["1 Di to drive or help"]
  })
}

test "someone who is seated while they're standing down is told so" {
  play(() => {
    club = one_crew()
    stand_by(club.flo, :help)
    tab = club.flo.open_tab("/")
    tab.click(css(".my-sign-ups button"))
    tab.set_network(:late_request(5s))
    tab.click("Stand down")
    empty_seat(club.bo, "Tern", :helper)
    expect test_tabs.becomes_true(20s, () => tab.has_text(css("body"), "Flo is now Tern's helper"))
    wait(20s)
    expect crew(club.flo, "Tern", :helper).is_me
  })
}

test "the start list has the standbys in order, on paper too" {
  play(() => {
    club = one_crew()
    stand_by(club.flo, :help)
    stand_by(club.di, :drive)
    tab = club.ann.open_tab("/start-list")
    tab.set_printing(true)
    expect tab.is_visible("Standing by (2)")
    expect tab.texts(css(".standing-by tbody tr")) == ["Flo 1 to help", "Di 2 to drive or help"]
  })
}

// What each of Gull's seats says, and then what's said of a full crew.
fn gull_as_read_by(member: TestClient) -> List<Text> {
  in_boat(member.open_tab("/"), "Gull", ":is(.vacant p, .launches b, .full-crew)")
}

test "a seat in an empty boat names its standby and the children, or else a full crew's" {
  play(() => {
    club = one_crew()
    stand_by(club.flo, :help)
    expect gull_as_read_by(club.di) == [
      "This seat gets 2 children afloat:",
      "Zoe",
      "Sam",
      "Flo would step in as helper.",
      "Nobody gets afloat until there's a driver too.",
      "A full crew would launch Ann's Zoe and Sam.",
    ]
    expect gull_as_read_by(club.ann).last() == "A full crew would launch your Zoe and Sam."

    club.flo.send(Server.standbys.stand_down(id_of(club.flo)))
    stand_by(club.di, :drive)
    expect gull_as_read_by(club.ed) == [
      "This seat gets 2 children afloat:", "Zoe", "Sam", "Di would step in as helper.",
      "This seat gets 2 children afloat:", "Zoe", "Sam", "Di would step in as driver.",
    ]
    expect gull_as_read_by(club.di) == [
      "Nobody gets afloat until there's a helper too.",
      "Nobody gets afloat until there's a driver too.",
      "A full crew would launch Ann's Zoe and Sam.",
    ]

    set_cover(club.organizer, 6)
    expect gull_as_read_by(club.ed)[..2] == [
      "Nobody is waiting. This seat opens 6 racing places for later entries.",
      "Di would step in as helper.",
    ]
  })
}
