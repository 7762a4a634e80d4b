// The club's safety boats.
import calls { Edit, Seen }
import server/backend { Staff, Tx }
import ../share/club { Post }
import ./account
import ./lineup { Lineup }
import ./spelling { is_same_name }
import ./state { State }

pub type BoatName = state.BoatName

// A boat as the organizer sees it. `returning` is how many dinghies would go back to the beach
// without it.
pub data Boat { key id: Text, name: BoatName, crew: List<Text>, returning: Int }

pub fn shown(db: State, id: Str) -> Boat {
  Boat {
    id,
    name: find(db, id).name,
    crew: Post.all.filter_map(post => account.name_of(db, try db.holder(id, post))),
    returning: if lineup.is_crewed(db, id) { Lineup.of(db).first_to_return().size } else { 0 },
  }
}

pub fn find(db: State, id: Str) -> state.Boat {
  db.boats.get(id) else fail calls.not_found("That boat is no longer on the roster.")
}

export mutation add(_: Staff, edit db: State, edit tx: Tx, name: BoatName) {
  id = tx.new_id()
  check_name_is_free(db, id, name)
  db.boats.insert(id, state.Boat { name })
}

export mutation rename(_: Staff, edit db: State, id: Text, change: Edit<BoatName>) -> BoatName {
  name = change.over(find(db, id).name)
  check_name_is_free(db, id, name)
  db.boats.put(id, state.Boat { name })
  name
}

export mutation remove(_: Staff, edit db: State, seen: Seen<Boat>) {
  // As many go back to the beach as the organizer was warned of, and they're the last confirmed.
  spec was = Lineup.of(old db)
  spec returning = if lineup.has_full_crew(old db, seen.value.id) {
    was.first_to_return()
  } else {
    []
  }

  claim if succeeds and (old db).has_valid_seats() {
    Lineup.of(db).has_sent_back(was, returning) and returning.size == seen.value.returning
  }

  claim if succeeds and (old db).has_seats_in_boats() { db.has_seats_in_boats() }

  id = seen.value.id
  seen.check_unchanged(shown(db, id))
  if db.holder(id, :driver) is some(driver_id) { db.seats.remove(driver_id) }
  if db.holder(id, :helper) is some(helper_id) { db.seats.remove(helper_id) }
  prove not db.is_filled(id, :driver) and not db.is_filled(id, :helper)
  db.boats.remove(id)

  proof if (old db).has_valid_seats() {
    lineup.removing_a_boat(old db, db, id)
    if lineup.has_full_crew(old db, id) {
      lineup.a_crew_makes_the_promised_difference(Lineup.of(db), was)
    }
  }
}

// People tell the boats apart by name, on the page and on the water.
fn check_name_is_free(db: State, id: Str, name: Str) {
  for row in db.boats.all() {
    if row.key() != id and is_same_name(row.value().name, name) {
      fail calls.invalid("There's already a boat called {row.value().name}.")
    }
  }
}
