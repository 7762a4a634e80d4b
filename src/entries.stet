// Entering a dinghy, editing the entry and withdrawing it.
import calls { Edit, Seen }
import server/backend { Staff, Tx }
import server/private_rows { Private }
import ../share/places { Place }
import ./access
import ./lineup { Lineup }
import ./spelling { is_same_name }
import ./state { State }

pub type Dinghy = state.Dinghy

// An entry as someone saw it when they chose to withdraw it.
pub data Entry { key number: Int, dinghy: Dinghy }

export mutation enter(edit db: State, edit tx: Tx, dinghy: Dinghy) -> Place {
  claim if succeeds {
    has_saved(old db, db, old db.next_number, tx.user_id, dinghy)
  }

  claim if succeeds and (old db).has_given_numbers() {
    has_joined(Lineup.of(old db), Lineup.of(db), old db.next_number, result)
  }

  access.permit_sign_up(db, tx, tx.user_id)
  join_queue(edit db, tx, tx.user_id, dinghy)
}

// The entry is then that member's, as if they'd made it.
export mutation enter_for(
  _: Staff,
  edit db: State,
  edit tx: Tx,
  dinghy: Dinghy,
  member_id: Text,
) -> Place {
  claim if succeeds { has_saved(old db, db, old db.next_number, member_id, dinghy) }
  claim if succeeds and (old db).has_given_numbers() {
    has_joined(Lineup.of(old db), Lineup.of(db), old db.next_number, result)
  }

  access.check_is_member(db, tx.members, member_id)
  join_queue(edit db, tx, member_id, dinghy)
}

// The new entry is at the back and has the place that its member is told. Nobody loses theirs to
// it.
spec fn has_joined(was: Lineup, now: Lineup, number: Int, told: Place) -> Bool {
  now.queue == was.queue + [number]
    and now.has_at(told, number)
    and now.afloat()[..was.afloat().size] == was.afloat()
}

// The entry is that member's and has that dinghy, and no other has been touched.
spec fn has_saved(before: State, after: State, number: Int, owner_id: Str, dinghy: Dinghy) -> Bool {
  after.entries.differs_only_at(before.entries, number)
    and after.entries.row(number) is some(saved)
    and saved.owner == owner_id
    and saved.read(private_rows.read_as(owner_id))?.dinghy == dinghy
}

fn join_queue(edit db: State, tx: Tx, owner_id: Str, dinghy: Dinghy) -> Place {
  claim if succeeds { has_saved(old db, db, old db.next_number, owner_id, dinghy) }
  claim if succeeds and (old db).has_given_numbers() {
    has_joined(Lineup.of(old db), Lineup.of(db), old db.next_number, result)
  }

  number = db.take_number()
  check_not_entered(db, tx, owner_id, Entry { number, dinghy })
  db.entries.insert(number, Private(owner_id, state.Entry { dinghy, entered_at: tx.now }))
  proof if (old db).has_given_numbers() { lineup.entering(old db, db, number) }

  Lineup.of(db).place_of(number) else panic("it has just been entered")
}

// The entry keeps its place in the queue.
export mutation update(edit db: State, edit tx: Tx, number: Int, change: Edit<Dinghy>) -> Dinghy {
  claim if succeeds { Lineup.of(db) == Lineup.of(old db) }
  claim if succeeds {
    (old db).entries.row(number) is some(was) and has_saved(old db, db, number, was.owner, result)
  }

  saved = entry_to_change(db, tx, number)
  entry = access.entry(access.actor(tx), saved)
  dinghy = change.over(entry.dinghy)
  if not is_same_name(dinghy.sailor, entry.dinghy.sailor) { access.permit_new_sailor(tx) }
  check_not_entered(db, tx, saved.owner, Entry { number, dinghy })
  db.entries.put(number, Private(saved.owner, state.Entry { ..entry, dinghy }))
  proof lineup.the_queue_is(db, Lineup.of(old db).queue)
  dinghy
}

export mutation withdraw(edit db: State, edit tx: Tx, seen: Seen<Entry>) {
  // Everyone else keeps their order, and the first on the beach gets the place if one is freed.
  spec was = Lineup.of(old db)
  claim if succeeds {
    Lineup.of(db).has_settled(
      was.afloat().filter(it => it != seen.value.number),
      was.beach().filter(it => it != seen.value.number),
      was.places(),
    )
  }

  number = seen.value.number
  saved = entry_to_change(db, tx, number)
  seen.check_unchanged(Entry { number, dinghy: access.entry(access.actor(tx), saved).dinghy })
  db.entries.remove(number)
  proof lineup.leaving(old db, db, it => it != seen.value.number)
}

fn entry_to_change(db: State, tx: Tx, number: Int) -> Private<state.Entry> {
  _ = access.actor(tx)  // This comes first, so that a newcomer can't tell which entries exist.
  saved = db.entries.get(number) else fail calls.not_found("That entry has been withdrawn.")
  access.permit_sign_up(db, tx, saved.owner)
  saved
}

// A dinghy that was entered twice, as by both parents, would take another child's place.
fn check_not_entered(db: State, tx: Tx, owner_id: Str, entry: Entry) {
  member = access.actor(tx)
  for row in db.entries.all() {
    if row.key() == entry.number { continue }
    other = access.entry(member, row.value()).dinghy
    if row.value().owner == owner_id and is_same_name(other.sailor, entry.dinghy.sailor) {
      fail calls.invalid("{other.sailor} is already entered.")
    }

    if is_same_hull(other, entry.dinghy) {
      fail calls.invalid(
        "{other.class.label} {other.sail_number} is already entered, for {other.sailor}."
      )
    }
  }
}

// Each class numbers its own sails.
fn is_same_hull(one: Dinghy, another: Dinghy) -> Bool {
  one.class == another.class
    and one.class is not :other
    and not one.sail_number.is_blank()
    and is_same_name(one.sail_number, another.sail_number)
}
