// An organizer's way to have two members change places.
//
// It's one change, and the same seats are filled after it as before. So nobody steps in, and no
// child moves.
import calls { Seen }
import server/backend { Staff, Tx }
import server/members { Members }
import ../share/club { Post }
import ./access
import ./account
import ./lineup { Lineup }
import ./seats
import ./state { State, database }
import ./stepping_in

// A member's seat. Its `number` is new each time that someone is seated.
pub data Seating { boat_id: Text, post: Post, number: Int }

pub data Party { id: Text, seat: Seating? }

// The holder of the seat that the organizer pressed, and the member whom she chose, as they sat
// when she was shown the swap.
pub data Swap { holder: Party, chosen: Party }

// Where someone would then be. `seat` is worded as in "Puffin's driver".
pub data Outcome { name: Text, seat: Text? }

pub data Preview { swap: Swap, holder: Outcome, chosen: Outcome }

export query preview(_: Staff, holder_id: Text, member_id: Text) -> Preview {
  preview_of(database.state(), database.members(), holder_id, member_id)
}

fn preview_of(db: State, accounts: Members, holder_id: Str, member_id: Str) -> Preview {
  // She's shown a swap just when agreeing to it would make it.
  claim succeeds == can_be_made(db, accounts, holder_id, member_id)
  claim if succeeds {
    result.swap.holder.id == holder_id
      and result.swap.chosen.id == member_id
      and is_current(db, result.swap.holder)
      and is_current(db, result.swap.chosen)
      and shows(db, result.holder, holder_id, member_id)
      and shows(db, result.chosen, member_id, holder_id)
  }

  access.check_is_member(db, accounts, holder_id)
  access.check_is_member(db, accounts, member_id)
  check_may_swap(db, holder_id, member_id)
  Preview {
    swap: Swap { holder: party(db, holder_id), chosen: party(db, member_id) },
    holder: Outcome { name: account.name_of(db, holder_id), seat: seats.seat_name(db, member_id) },
    chosen: Outcome { name: account.name_of(db, member_id), seat: seats.seat_name(db, holder_id) },
  }
}

export mutation agree(_: Staff, edit db: State, edit tx: Tx, seen: Seen<Swap>) {
  spec holder = seen.value.holder
  spec chosen = seen.value.chosen
  claim if (old db).is_valid() {
    succeeds
      == (can_be_made(old db, (old tx).members, holder.id, chosen.id)
        and is_current(old db, holder)
        and is_current(old db, chosen))
  }

  claim if (old db).is_valid() {
    if succeeds { has_swapped(old db, db, holder.id, chosen.id) } else { identical(db, old db) }
  }

  // The same children are afloat, each behind the same boat.
  claim if (old db).is_valid() {
    Lineup.of(db) == Lineup.of(old db)
      and lineup.crewed_boat_ids(db) == lineup.crewed_boat_ids(old db)
  }

  (holder_id, chosen_id) = (seen.value.holder.id, seen.value.chosen.id)
  access.check_is_member(db, tx.members, holder_id)
  access.check_is_member(db, tx.members, chosen_id)
  current = Swap { holder: party(db, holder_id), chosen: party(db, chosen_id) }
  moved_id = if current.holder == seen.value.holder { chosen_id } else { holder_id }
  why =
    "{account.name_of(db, moved_id)}'s seat has changed since you saw it, so nobody was swapped."
  seen.check_unchanged(current, why)
  check_may_swap(db, holder_id, chosen_id)
  exchange(edit db, holder_id, chosen_id)

  proof if (old db).is_valid() { swapping_keeps_the_flocks(old db, db, holder_id, chosen_id) }
}

fn party(db: State, id: Str) -> Party {
  Party {
    id,
    seat: db.seats.get(id)
      .map(it => Seating { boat_id: it.boat_id, post: it.post, number: it.number }),
  }
}

// The preview asks this too, so that she isn't shown a swap that can't be made.
fn check_may_swap(db: State, holder_id: Str, chosen_id: Str) {
  claim succeeds == may_swap(db, holder_id, chosen_id)

  if holder_id == chosen_id { fail calls.invalid("Choose another member to swap with.") }
  if not db.seats.has(holder_id) {
    fail calls.invalid("Whoever had that seat no longer has one.")
  }

  if db.seats.get(holder_id)?.post == :driver { seats.check_is_approved(db, chosen_id) }
  if db.seats.get(chosen_id)?.post == :driver { seats.check_is_approved(db, holder_id) }
}

// Each counts as having boarded when the other did, so the boats keep their flocks.
fn exchange(edit db: State, holder_id: Str, chosen_id: Str) {
  proved require may_swap(db, holder_id, chosen_id)
  claim if (old db).is_valid() { succeeds and has_swapped(old db, db, holder_id, chosen_id) }

  (held, theirs) = (db.seats.get(holder_id), db.seats.get(chosen_id))
  db.seats.remove(holder_id)
  db.seats.remove(chosen_id)
  if held is some(it) {
    seats.seat(edit db, chosen_id, it.boat_id, it.post, it.boarded())
  }

  if theirs is some(it) {
    seats.seat(edit db, holder_id, it.boat_id, it.post, it.boarded())
  }
}

// ## What it means to swap

spec fn can_be_made(db: State, accounts: Members, holder_id: Str, chosen_id: Str) -> Bool {
  access.is_in_club(db, accounts, holder_id)
    and access.is_in_club(db, accounts, chosen_id)
    and may_swap(db, holder_id, chosen_id)
}

spec fn may_swap(db: State, holder_id: Str, chosen_id: Str) -> Bool {
  holder_id != chosen_id
    and db.seats.row(holder_id) is not none
    and may_replace(db, chosen_id, holder_id)
    and may_replace(db, holder_id, chosen_id)
}

spec fn may_replace(db: State, id: Str, other_id: Str) -> Bool {
  db.seats.row(other_id)?.post != :driver or db.drivers.row(id) == :approved
}

// They're in the seat that she was shown, and haven't left it since, or they still have none.
spec fn is_current(db: State, shown: Party) -> Bool {
  seen = shown.seat else return db.seats.row(shown.id) is none
  seats.is_seated(db, shown.id, seen.boat_id, seen.post)
    and db.seats.row(shown.id)?.number == seen.number
}

spec fn shows(db: State, shown: Outcome, id: Str, other_id: Str) -> Bool {
  shown.name == account.name_of(db, id) and shown.seat == seats.seat_name(db, other_id)
}

// Each is where the other was, and neither stands by. Nobody else's sign-up has changed.
spec fn has_swapped(before: State, after: State, holder_id: Str, chosen_id: Str) -> Bool {
  after.differs_only_in_crews(before)
    and has_replaced(before, after, holder_id, chosen_id)
    and has_replaced(before, after, chosen_id, holder_id)
    and every id: Text {
      id == holder_id or id == chosen_id or stepping_in.has_stayed(before, after, id)
    }
}

spec fn has_replaced(before: State, after: State, id: Str, other_id: Str) -> Bool {
  after.standbys.row(id) is none and match before.seats.row(other_id) {
    some(was) => seats.is_seated(after, id, was.boat_id, was.post)
      and after.seats.row(id)?.boarded() == was.boarded()
    none => after.seats.row(id) is none
  }
}

proof fn swapping_keeps_the_flocks(before: State, after: State, holder_id: Str, chosen_id: Str) {
  require before.is_valid(), has_swapped(before, after, holder_id, chosen_id)
  claim Lineup.of(after) == Lineup.of(before)
  claim lineup.crewed_boat_ids(after) == lineup.crewed_boat_ids(before)

  lineup.keeping_the_boarding_order(before, after)
}
