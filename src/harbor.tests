// Helpers for the scenes, which read the harbor as a member would.
import server/scenarios { TestClient }

pub fn names(sailors: [Sailor]) -> List<Text> { sailors.map(it => Text(it.entry.dinghy.sailor)) }

pub fn afloat(member: TestClient) -> List<Text> {
  member.send(Server.harbor.get()).crewed.flat_map(boat => names(boat.flock))
}

pub fn beach(member: TestClient) -> List<Text> { names(member.send(Server.harbor.get()).beach) }

pub fn entry_of(member: TestClient, sailor: Str) -> Entry {
  harbor = member.send(Server.harbor.get())
  everyone = harbor.crewed.flat_map(boat => boat.flock) + harbor.beach
  copy (everyone.first_where(it => it.entry.dinghy.sailor == sailor)
    else panic("not entered")).entry
}
