// Helpers for the scenes, which read the harbor as a member would.
import server/scenarios { TestClient }

pub fn names(sailors: [Sailor]) -> List<Text> { sailors.map(it => Text(it.entry.dinghy.sailor)) }

pub fn afloat(member: TestClient) -> List<Text> {
  member.send(Server.harbor.get()).crewed.flat_map(boat => names(boat.flock))
}

pub fn beach(member: TestClient) -> List<Text> { names(member.send(Server.harbor.get()).beach) }

pub fn entry_of(member: TestClient, sailor: Str) -> Entry {
  harbor = member.send(Server.harbor.get())
  everyone = harbor.crewed.flat_map(boat => boat.flock) + harbor.beach
  copy (everyone.first_where(it => it.entry.dinghy.sailor == sailor)
    else panic("not entered")).entry
}

pub fn boat(member: TestClient, name: Str) -> SafetyBoat {
  harbor = member.send(Server.harbor.get())
  copy ((harbor.crewed + harbor.moored).first_where(it => it.name == name) else panic("no boat"))
}

pub fn crew(member: TestClient, boat_name: Str, post: Post) -> Crew {
  :crew(crew) = boat(member, boat_name).berths[Int(post)].occupant else panic("that seat is empty")
  crew
}

pub fn vacancy(member: TestClient, boat_name: Str, post: Post) -> Vacancy {
  :vacancy(vacancy) =
    boat(member, boat_name).berths[Int(post)].occupant else panic("that seat is filled")
  vacancy
}
