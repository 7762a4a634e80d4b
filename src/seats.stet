// Taking a seat in a safety boat, and giving it up.
import calls { Seen }
import server/backend { Staff, Tx }
import ../share/club { Post }
import ./access
import ./account
import ./lineup { Lineup }
import ./state { Seat, State }

// A filled seat as someone saw it when they chose to empty it. `returning` has the entries that
// this would send back to the beach, so nobody does that to a child unawares.
pub data Holding { holder_id: Text, boat_id: Text, post: Post, returning: List<Int> }

pub fn holding(db: State, queue: Lineup, holder_id: Str, seat: Seat) -> Holding {
  returning = if lineup.is_crewed(db, seat.boat_id) { queue.first_to_return() } else { [] }
  Holding { holder_id, boat_id: seat.boat_id, post: seat.post, returning }
}

// The entries that would get afloat if someone took an empty seat.
pub fn launched_by(db: State, queue: Lineup, boat_id: Str, post: Post) -> List<Int> {
  if db.holder(boat_id, post.other()) is none { [] } else { queue.next_to_launch() }
}

export mutation take_seat(edit db: State, edit tx: Tx, boat_id: Text, post: Post) {
  access.permit_sign_up(db, tx, tx.user_id)
  seat(edit db, tx.user_id, boat_id, post)
}

export mutation assign(
  _: Staff,
  edit db: State,
  edit tx: Tx,
  boat_id: Text,
  post: Post,
  member_id: Text,
) {
  access.check_is_member(db, tx, member_id)
  seat(edit db, member_id, boat_id, post)
}

// Two half crews launch nobody, so one of them may cross over and make a whole one.
export mutation move(edit db: State, edit tx: Tx, boat_id: Text, post: Post) {
  access.permit_sign_up(db, tx, tx.user_id)
  if not may_move(db, tx.user_id, boat_id) {
    fail calls.invalid("You can only move to another boat while yours is half crewed.")
  }

  db.seats.remove(tx.user_id)
  seat(edit db, tx.user_id, boat_id, post)
}

// Leaving a whole crew, or changing seats in one boat, wouldn't launch those whom the seat names.
pub fn may_move(db: State, member_id: Str, boat_id: Str) -> Bool {
  db.seats.get(member_id) is some(held)
    and held.boat_id != boat_id
    and not lineup.is_crewed(db, held.boat_id)
}

export mutation give_up(edit db: State, edit tx: Tx, seen: Seen<Holding>) {
  holder_id = seen.value.holder_id
  access.permit_sign_up(db, tx, holder_id)
  held = db.seats.get(holder_id) else fail calls.not_found("That seat has already been given up.")
  seen.check_unchanged(holding(db, Lineup.of(db), holder_id, held))
  db.seats.remove(holder_id)
}

pub fn seat(edit db: State, member_id: Str, boat_id: Str, post: Post) {
  // Just those whom the empty seat named get afloat.
  spec was = Lineup.of(old db)
  claim if succeeds {
    Lineup.of(db).afloat() == was.afloat() + launched_by(old db, was, boat_id, post)
  }

  check_may_sit(db, member_id, boat_id, post)
  number = db.take_number()
  db.seats.put(member_id, Seat { boat_id, post, number })

  proof lineup.filling_a_seat(old db, db, member_id, Seat { boat_id, post, number })
  proof if (old db).is_filled(boat_id, post.other()) {
    lineup.a_crew_makes_the_promised_difference(was, Lineup.of(db))
  }
}

fn check_may_sit(db: State, member_id: Str, boat_id: Str, post: Post) {
  // The rules would all hold if every volunteer were refused, so this says just when one is.
  claim succeeds
    == (db.boats.row(boat_id) is not none
      and not db.is_filled(boat_id, post)
      and db.seats.row(member_id) is none
      and (post is :helper or db.drivers.row(member_id) == :approved))

  if not db.boats.has(boat_id) {
    fail calls.not_found("That boat is no longer on the roster.")
  }

  name = account.name_of(db, member_id)
  if db.seats.has(member_id) {
    fail calls.invalid("{name} already has a seat, and nobody can hold two.")
  }

  if db.holder(boat_id, post) is not none {
    fail calls.invalid("Someone has just taken that seat.")
  }

  if post is :driver and db.drivers.get(member_id) != :approved {
    fail calls.forbidden("{name} hasn't been approved to drive.")
  }
}
