// An organizer's way to have two members change places.
//
// It's one change, and the same seats are filled after it as before. So nobody steps in, and no
// child moves.
import calls { Seen }
import server/backend { Staff, Tx }
import ../share/club { Post }
import ./access
import ./account
import ./people
import ./seats
import ./state { State }

// A member's seat. Its `number` is new each time that someone is seated.
pub data Seating { boat_id: Text, post: Post, number: Int }

pub data Party { id: Text, seat: Seating? }

// The holder of the seat that the organizer pressed, and the member whom she chose, as they sat
// when she was shown the swap.
pub data Swap { holder: Party, chosen: Party }

// Where someone would then be. `seat` is worded as in "Puffin's driver".
pub data Outcome { name: Text, seat: Text? }

pub data Preview { swap: Swap, holder: Outcome, chosen: Outcome }

export query preview(_: Staff, db: State, holder_id: Text, member_id: Text) -> Preview {
  check_may_swap(db, holder_id, member_id)
  Preview {
    swap: Swap { holder: party(db, holder_id), chosen: party(db, member_id) },
    holder: Outcome { name: account.name_of(db, holder_id), seat: people.seat_name(db, member_id) },
    chosen: Outcome { name: account.name_of(db, member_id), seat: people.seat_name(db, holder_id) },
  }
}

export mutation agree(_: Staff, edit db: State, edit tx: Tx, seen: Seen<Swap>) {
  (holder_id, chosen_id) = (seen.value.holder.id, seen.value.chosen.id)
  access.check_is_member(db, tx, chosen_id)
  current = Swap { holder: party(db, holder_id), chosen: party(db, chosen_id) }
  moved_id = if current.holder == seen.value.holder { chosen_id } else { holder_id }
  why =
    "{account.name_of(db, moved_id)}'s seat has changed since you saw it, so nobody was swapped."
  seen.check_unchanged(current, why)
  check_may_swap(db, holder_id, chosen_id)
  exchange(edit db, holder_id, chosen_id)
}

fn party(db: State, id: Str) -> Party {
  Party {
    id,
    seat: db.seats.get(id)
      .map(it => Seating { boat_id: it.boat_id, post: it.post, number: it.number }),
  }
}

// The preview asks this too, so that she isn't shown a swap that can't be made.
fn check_may_swap(db: State, holder_id: Str, chosen_id: Str) {
  if holder_id == chosen_id { fail calls.invalid("Choose another member to swap with.") }
  if not db.seats.has(holder_id) {
    fail calls.invalid("{account.name_of(db, holder_id)} no longer has a seat.")
  }

  if db.seats.get(holder_id)?.post == :driver { seats.check_is_approved(db, chosen_id) }
  if db.seats.get(chosen_id)?.post == :driver { seats.check_is_approved(db, holder_id) }
}

// Each counts as having boarded when the other did, so the boats keep their flocks.
fn exchange(edit db: State, holder_id: Str, chosen_id: Str) {
  (held, theirs) = (db.seats.get(holder_id), db.seats.get(chosen_id))
  db.seats.remove(holder_id)
  db.seats.remove(chosen_id)
  if held is some(it) {
    seats.seat(edit db, chosen_id, it.boat_id, it.post, it.boarded())
  }

  if theirs is some(it) {
    seats.seat(edit db, holder_id, it.boat_id, it.post, it.boarded())
  }
}
