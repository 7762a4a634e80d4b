import test_tabs { css }
import server/scenarios
import ./harbor
import ./main { play }
import ./scenes { beach, invited, sample_club, signed_in }

test "only the organizer adds boats, and no two share a name" with scenarios {
  play(() => {
    (organizer, ann) = (signed_in("organizer"), invited("ann").0)
    organizer.send(Server.boats.add("Puffin"))
    expect organizer.send(Server.boats.add(" puffin")) fails e
      and e.message == "There's already a boat called Puffin."
    expect ann.send(Server.boats.add("Tern")) fails e and e.kind is :forbidden
    expect ann.send(Server.harbor.get()).moored.map(boat => boat.name) == ["Puffin"]
  })
}

test "the organizer adds, renames and removes boats, and is told the cost"
    with scenarios, test_tabs {
  play(() => {
    organizer = sample_club()
    tab = organizer.open_tab("/setup")
    tab.type("New boat's name", "Kumquat")
    tab.click("Add boat")
    tab.click("Rename Satsuma")
    tab.type("Boat's name", "Mandarin")
    tab.click("Rename")
    tab.click("Remove Tangerine")
    expect tab.is_visible(
      "Priya Nair and Tom Ashworth will be left with no seat, and 6 dinghies will go back to the beach."
    )
    tab.click("Remove")
    expect tab.texts(css(".list small"))
      == ["Grace Okafor and Henrik Lund", "Rosa Delgado", "No crew yet", "No crew yet"]
    expect organizer.send(Server.harbor.get()).moored.map(it => it.name)
      == ["Clementine", "Mandarin", "Kumquat"]
    expect beach(organizer)[..2] == ["Rohan", "Isla"]
  })
}
