import ./state { Boat, Seat, new_roster }

fn five_entries(crewed_boats: Size) -> Lineup {
  Lineup { queue: [3, 4, 7, 8, 9], crewed_boats, cover: 2 }
}

test "with no crew, everyone waits" {
  lineup = five_entries(0)
  expect lineup.afloat().is_empty() and lineup.beach() == [3, 4, 7, 8, 9]
  expect lineup.next_to_launch() == [3, 4] and lineup.first_to_return().is_empty()
}

test "each crew launches a batch, and the last batch may be short" {
  lineup = five_entries(2)
  expect lineup.flock(0) == [3, 4] and lineup.flock(1) == [7, 8] and lineup.beach() == [9]
  expect lineup.next_to_launch() == [9] and lineup.first_to_return() == [7, 8]
}

test "a spare crew can leave without beaching anyone" {
  lineup = five_entries(4)
  expect lineup.afloat() == [3, 4, 7, 8, 9] and lineup.beach().is_empty()
  expect lineup.next_to_launch().is_empty() and lineup.first_to_return().is_empty()
}

test "only boats with both seats filled count, in the order that they were completed" {
  var db = new_roster()
  for id in ["a", "b", "c", "d"] { db.boats.insert(id, Boat { name: "A boat" }) }
  boardings: List<(Text, Post)> = [
    ("a", :driver), ("c", :helper), ("b", :driver), ("c", :driver), ("a", :helper),
  ]
  for number, (boat_id, post) in boardings {
    db.seats.insert("member {number}", Seat { boat_id, post, number })
  }

  expect crewed_boat_ids(db) == ["c", "a"] and Lineup.of(db).places() == 12
}

test "a number that isn't in the queue has no place, however many are free" {
  expect five_entries(each(0, 2, 9)).place_of(each(0, 5, 10)) is none
  expect five_entries(2).place_of(8) == :afloat and five_entries(2).place_of(9) == :beach(1)
  expect five_entries(0).place_of(9) == :beach(5)
}
