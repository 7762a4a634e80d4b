// Who is approved to drive a safety boat.
import calls { Seen }
import unicode
import server/backend { Staff, Tx }
import ./access
import ./account
import ./lineup { Lineup }
import ./notices
import ./people { Person }
import ./seats
import ./spelling { is_same_name }
import ./standbys
import ./state { State }

export mutation ask(edit db: State, edit tx: Tx) {
  id = access.actor(tx).id
  if not db.drivers.has(id) { db.drivers.put(id, :asked) }
}

// A member as the organizer saw them when she chose to approve them.
pub data Candidate { id: Text, name: Text }

export mutation approve(_: Staff, edit db: State, edit tx: Tx, seen: Seen<Candidate>) {
  // She approves that member and no other, and only under the name that she saw.
  claim if succeeds {
    db.drivers.row(seen.value.id) == :approved
      and db.drivers.differs_only_at(old db.drivers, seen.value.id)
      and unicode.name_key(account.name_of(db, seen.value.id)) == unicode.name_key(seen.value.name)
  }

  member_id = seen.value.id
  access.check_is_member(db, tx.members, member_id)
  name = account.name_of(db, member_id)
  if not is_same_name(name, seen.value.name) {
    fail calls.invalid("{seen.value.name} is now called {name}, so wasn't approved.")
  }

  if db.drivers.get(member_id) == :asked { notices.add_approved(edit tx, member_id) }
  db.drivers.put(member_id, :approved)
}

// A screen that still shows the request mustn't undo another organizer's approval of it.
export mutation decline(_: Staff, edit db: State, member_id: Text) {
  if db.drivers.get(member_id) == :approved { fail calls.invalid("They've just been approved.") }
  db.drivers.remove(member_id)
}

export mutation revoke(staff: Staff, edit db: State, edit tx: Tx, seen: Seen<Person>) {
  spec was = Lineup.of(old db)
  spec id = seen.value.id
  spec breaks_a_crew =
    (old db).seats.row(id)?.post == :driver and seats.is_irreplaceable(old db, (old tx).now, id)
  claim if succeeds { db.drivers.row(id) is none }
  claim if succeeds and (old db).is_valid() {
    Lineup.of(db).has_sent_back(was, if breaks_a_crew { was.first_to_return() } else { [] })
  }

  member_id = people.check_unchanged(db, tx, staff, seen)
  standbys.end_offer_to_drive(edit db, member_id)
  if db.seats.get(member_id)?.post == :driver { seats.vacate(edit db, tx.now, member_id) }
  db.drivers.remove(member_id)
}
