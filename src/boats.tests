import server/scenarios { TestClient }
import ./account { signed_in }
import ./people { invited }
import ./main { play }
import ./harbor

// Returns the new boat's id.
pub fn add_boat(organizer: TestClient, name: Str) -> Text {
  organizer.send(Server.boats.add(BoatName.of(Text(name)) else panic("that isn't a name")))
  copy harbor.boat(organizer, name).id
}

test "only the organizer adds boats, and no two share a name" with scenarios {
  play(() => {
    (organizer, ann) = (signed_in("organizer"), invited("ann").0)
    organizer.send(Server.boats.add("Puffin"))
    expect organizer.send(Server.boats.add(" puffin")) fails e
      and e.message == "There's already a boat called Puffin."
    expect ann.send(Server.boats.add("Tern")) fails e and e.kind is :forbidden
    expect ann.send(Server.harbor.get()).moored.map(boat => boat.name) == ["Puffin"]
  })
}
