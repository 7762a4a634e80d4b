import test_tabs { css }
import server/scenarios { checkpoint }
import ./anns_club { two_crews }
import ./harbor
import ./main { play }
import ./scenes { beach, invited, mailed, sample_club, signed_in, stand_by }

test "only the organizer adds boats, and no two share a name" with scenarios {
  play(() => {
    (organizer, ann) = (signed_in("organizer"), invited("ann").0)
    organizer.send(Server.boats.add("Puffin"))
    expect organizer.send(Server.boats.add(" puffin")) fails e
      and e.message == "There's already a boat called Puffin."
    expect ann.send(Server.boats.add("Tern")) fails e and e.kind is :forbidden
    expect ann.send(Server.harbor.get()).moored.map(boat => boat.name) == ["Puffin"]
  })
}

test "the organizer adds, renames and removes boats, and is told the cost"
    with scenarios, test_tabs {
  play(() => {
    organizer = sample_club()
    tab = organizer.open_tab("/setup")
    tab.type("New boat's name", "Kumquat")
    tab.click("Add boat")
    tab.click("Rename Satsuma")
    tab.type("Boat's name", "Mandarin")
    tab.click("Rename")
    tab.click("Remove Tangerine")
    expect tab.is_visible(
      "Priya Nair and Tom Ashworth will be left with no seat, and 6 dinghies will go back to the beach."
    )
    tab.click("Remove")
    expect tab.texts(css(".list small"))
      == ["Grace Okafor and Henrik Lund", "Rosa Delgado", "No crew yet", "No crew yet"]
    expect organizer.send(Server.harbor.get()).moored.map(it => it.name)
      == ["Clementine", "Mandarin", "Kumquat"]
    expect beach(organizer)[..2] == ["Rohan", "Isla"]
  })
}

test "a boat can't take another's name, and a new one moves and mails nobody"
    with scenarios, test_tabs {
  play(() => {
    club = two_crews(racing_on: "2027-03-06")
    (office, since) = (club.organizer.open_tab("/setup"), checkpoint())
    office.click("Rename Tern")
    office.type("Boat's name", " gull")
    office.click("Rename")
    expect office.is_visible("There's already a boat called Gull.")
    office.type("Boat's name", "Petrel")
    office.click("Rename")
    expect club.aboard("Petrel") == "Cy Bo Mia Leo" and mailed(since).is_empty()
  })
}

test "removing a crewed boat mails its crew and the parent, and no standby steps in"
    with scenarios, test_tabs {
  play(() => {
    club = two_crews(racing_on: "2027-03-06")
    stand_by(club.flo, :help)
    (office, since) = (club.organizer.open_tab("/setup"), checkpoint())
    office.click("Remove Tern")
    expect office.is_visible(
      "Cy and Bo will be left with no seat, and 2 dinghies will go back to the beach."
    )
    office.click("Remove")
    expect club.aboard("Gull") == "Di Ed Mia Leo" and beach(club.ann) == ["Zoe", "Sam", "Kit"]
    expect club.standing_by() == ["Flo to help"] and mailed(since) == ["ann", "bo", "cy"]
  })
}
