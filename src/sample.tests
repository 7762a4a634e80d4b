import server/scenarios { TestClient }
import ./account { signed_in }
import ./entries { enter_all }
import ./harbor { afloat, beach, crew }
import ./main { play }
import ./people { invited }
import ./drivers

with scenarios

// Loads the sample club, and returns its organizer.
pub fn sample_club() -> TestClient {
  organizer = signed_in("organizer")
  organizer.send(Server.sample.load())
  organizer
}

test "the sample has twelve afloat and eight waiting, and is loaded only once" {
  play(() => {
    organizer = sample_club()
    expect afloat(organizer).size == 12 and beach(organizer).size == 8
    expect "{organizer.send(Server.harbor.get()).regatta.day else panic("no day")}" == "2027-04-17"
    expect organizer.send(Server.sample.load()) fails e and e.kind is :invalid
  })
}

test "removing the sample's members leaves a real member's sign-ups" {
  play(() => {
    (organizer, (ann, _)) = (sample_club(), invited("ann"))
    satsuma = copy harbor.boat(ann, "Satsuma").id
    ann.send(Server.seats.take_seat(satsuma, :helper))
    enter_all(ann, ["Mia"])
    organizer.send(Server.sample.remove())
    expect afloat(ann).is_empty() and beach(ann) == ["Mia"] and crew(ann, "Satsuma", :helper).is_me
    expect organizer.send(Server.drivers.approve("sample-rosa")) fails e and e.kind is :invalid
  })
}
