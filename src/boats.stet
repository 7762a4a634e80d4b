// The club's safety boats.
import calls
import unicode
import server/backend { Staff, Tx }
import ./state { Boat, BoatName, State }

export mutation add(_: Staff, edit db: State, edit tx: Tx, name: BoatName) {
  id = tx.new_id()
  check_name_is_free(db, id, name)
  db.boats.insert(id, Boat { name })
}

// People tell the boats apart by name, on the page and on the water.
fn check_name_is_free(db: State, id: Str, name: Str) {
  for row in db.boats.all() {
    if row.key() != id and unicode.name_key(row.value().name) == unicode.name_key(name) {
      fail calls.invalid("There's already a boat called {row.value().name}.", field: "name")
    }
  }
}
