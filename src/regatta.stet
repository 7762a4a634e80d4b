// The organizer's settings for the regatta.
import calls { Edit, Seen }
import server/backend { Staff, Tx }
import ./boats { Boat }
import ./lineup { Lineup }
import ./sample
import ./state { State }
import ./stepping_in

pub type Details = state.Details
pub type Cover = state.Cover

// What starting the next regatta would clear, by their numbers. No number is given out twice.
pub data SignUps { entries: List<Int>, seats: List<Int>, standbys: List<Int> }

pub data Setup {
  details: Details,
  cover: Cover,
  boats: List<Boat>,
  crewed_boats: Int,
  sign_ups: SignUps,
  has_sample: Bool,
}

export query setup(_: Staff, db: State) -> Setup {
  Setup {
    details: db.regatta.details,
    cover: db.regatta.cover,
    boats: db.boats.all().keys().map(id => boats.shown(db, id)),
    crewed_boats: Lineup.of(db).crewed_boats,
    sign_ups: sign_ups(db),
    has_sample: sample.is_loaded(db),
  }
}

fn sign_ups(db: State) -> SignUps {
  SignUps {
    entries: db.entries.all().keys(),
    seats: db.seats.all().values().map(seat => seat.number),
    standbys: db.standbys.all().values().map(standby => standby.number),
  }
}

// If this is refused with the code "has_sign_ups", the page asks the organizer which of the next
// two mutations she means.
export mutation update(_: Staff, edit db: State, edit tx: Tx, change: Edit<Details>) -> Details {
  details = edited_details(db, tx, change)
  if details.day != db.regatta.details.day and db.has_sign_ups() {
    fail calls.invalid("Choose between keeping the sign-ups and starting the next regatta.")
      .with_code("has_sign_ups")
  }

  db.set_details(details)
  details
}

// Keeps the sign-ups for a new day, whether that's later, earlier, the first or none. It's called
// `postpone` only because its name is its address.
export mutation postpone(_: Staff, edit db: State, edit tx: Tx, change: Edit<Details>) -> Details {
  claim if succeeds { db.regatta.details == result }
  claim identical(db.entries, old db.entries)
  claim every id: Text { stepping_in.has_stayed_or_stepped_in(old db, db, id) }

  db.keep_sign_ups_for(edited_details(db, tx, change))
  stepping_in.fill_all(edit db, tx.now)
  db.regatta.details
}

export mutation save_as_next(
  _: Staff,
  edit db: State,
  edit tx: Tx,
  seen: Seen<SignUps>,
  change: Edit<Details>,
) -> Details {
  claim if succeeds { has_only_seen_entries(old db, seen.value) }
  claim if succeeds { db.has_no_sign_ups() and db.regatta.details == result }

  details = edited_details(db, tx, change)

  // Only a new day tells the next regatta from one that's still to come.
  if details.day == db.regatta.details.day and not db.regatta.is_over(tx.now) {
    fail calls.invalid("This regatta isn't over.")
  }

  clear_sign_ups(edit db, seen)
  db.set_details(details)
  details
}

fn edited_details(db: State, tx: Tx, change: Edit<Details>) -> Details {
  details = change.over(db.regatta.details)

  // A slip in the year would otherwise close the sign-ups.
  if details.day != db.regatta.details.day
      and details.day is some(day)
      and state.has_ended(day, tx.now) {
    fail calls.invalid("That day has already passed.")
  }

  details
}

export mutation set_cover(_: Staff, edit db: State, change: Edit<Cover>) -> Cover {
  spec was = Lineup.of(old db)
  claim if succeeds {
    db.regatta.cover == result
      and Lineup.of(db).has_settled(was.afloat(), was.beach(), was.crewed_boats * result)
  }

  db.set_cover(change.over(db.regatta.cover))
  db.regatta.cover
}

export mutation start_next(_: Staff, edit db: State, seen: Seen<SignUps>) {
  // No entry is lost that the organizer hadn't seen, and no sign-up is left for the next regatta.
  claim if succeeds { has_only_seen_entries(old db, seen.value) }
  claim if succeeds { db.has_no_sign_ups() }

  clear_sign_ups(edit db, seen)
  db.set_details(Details { ..db.regatta.details, day: none })
}

// The members, the boats and the approvals carry over from one year to the next.
fn clear_sign_ups(edit db: State, seen: Seen<SignUps>) {
  seen.check_unchanged(sign_ups(db))
  for number in db.entries.all().keys() { db.entries.remove(number) }
  for id in db.seats.all().keys() { db.seats.remove(id) }
  for id in db.standbys.all().keys() { db.standbys.remove(id) }
}

spec fn has_only_seen_entries(db: State, seen: SignUps) -> Bool {
  every number: Int { db.entries.row(number) is none or seen.entries.has(number) }
}
