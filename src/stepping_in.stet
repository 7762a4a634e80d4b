// When a boat has just one seat filled, a suitable standby takes the other.
//
// A mutation that may leave a boat one short, or that saves an offer, calls `fill` or `fill_all`
// before it ends. The store's rules refuse one that doesn't.
import ../share/club { Post }
import ./lineup { crews }
import ./seats
import ./state { Seat, State }

// Returns the standby whose turn it is for a post. Nobody steps in once the regatta is over.
pub fn next_for(db: State, now: Moment, post: Post, except_id: Str? = none) -> Text? {
  claim match result {
    some(id) => not db.regatta.is_over(now) and has_turn(db, id, post, except_id)
    none => db.regatta.is_over(now)
      or every id: Text { id == except_id or not db.has_offered(id, post) }
  }

  if db.regatta.is_over(now) { return none }

  // Drivers are scarce, so those who offered only to help go first.
  db.standbys.all()
    .to_list()
    .filter(((id, standby)) => id != except_id and standby.offer.covers(post))
    .min_by(((id, standby)) => (standby.offer is :drive, standby.number, id[..]))?.0
}

// Returns who would step in if this member lost their seat.
pub fn replacement(db: State, now: Moment, member_id: Str) -> Text? {
  held = try db.seats.get(member_id)
  if lineup.is_crewed(db, held.boat_id) { next_for(db, now, held.post) } else { none }
}

// Seats a standby there, if that's all that the boat lacks. `vacated` has the seats that this
// change has emptied.
pub fn fill(edit db: State, now: Moment, boat_id: Str, post: Post, vacated: [Seat] = []) {
  claim if (old db).is_fillable(boat_id, post) and not db.regatta.is_over(now) {
    next_for(old db, now, post) is some(id)
      and seats.has_seated(old db, db, id, boat_id, post)
      and crews(db) == crews(old db) + 1
  } else {
    identical(db, old db)
  }

  claim has_only_stepped_in(old db, db)
  claim db.regatta.is_over(now) or not db.is_fillable(boat_id, post)
  claim if (old db).has_one_to_a_seat() { db.has_one_to_a_seat() }

  if not db.is_short_of(boat_id, post) { return }
  id = next_for(db, now, post) else return
  prove if db.is_valid() {
    db.seats.row(id) is none and seats.is_open_to(db, id, boat_id, post)
  }

  replaced = vacated.first_where(it => it.boat_id == boat_id and it.post == post)
  seats.seat(edit db, id, boat_id, post, replaced?.boarded()) catch _ {
    panic("a standby has no seat, and offers only what they may do")
  }
}

// Drivers' seats go first, and then helpers', each in the order that the boats were added.
pub fn fill_all(edit db: State, now: Moment, vacated: [Seat] = []) {
  claim has_only_stepped_in(old db, db)
  claim db.regatta.is_over(now) or not db.has_fillable_seat()
  claim if (old db).has_one_to_a_seat() { db.has_one_to_a_seat() }

  fill_each(edit db, now, :driver, vacated)
  spec with_drivers = db
  fill_each(edit db, now, :helper, vacated)

  proof steps_add_up(old db, with_drivers, db)
  proof stepping_in_leaves_no_gap(with_drivers, db)
}

fn fill_each(edit db: State, now: Moment, post: Post, vacated: [Seat]) {
  claim has_only_stepped_in(old db, db)
  claim db.regatta.is_over(now) or every boat_id: Text { not db.is_fillable(boat_id, post) }
  claim if (old db).has_one_to_a_seat() { db.has_one_to_a_seat() }

  boat_ids = db.boats.all().keys()
  for done, boat_id in boat_ids {
    invariant has_only_stepped_in(old db, db)
    invariant db.regatta.is_over(now)
      or every i in 0..done { not db.is_fillable(boat_ids[i], post) }
    invariant if (old db).has_one_to_a_seat() { db.has_one_to_a_seat() }

    spec so_far = db
    fill(edit db, now, boat_id, post, vacated)

    proof steps_add_up(old db, so_far, db)
    proof stepping_in_leaves_no_gap(so_far, db)
  }
}

// ## What it means to step in

// No two standbys have the same number, but a proof doesn't know that, so their ids settle a tie.
spec fn has_turn(db: State, id: Str, post: Post, except_id: Str?) -> Bool {
  standby = db.standbys.row(id) else return false
  id != except_id and db.has_offered(id, post) and every other_id: Text {
    if other_id != except_id and db.standbys.row(other_id) is some(other) {
      not other.goes_before(standby, post) and (other != standby or id <= other_id)
    }
  }
}

// All that has changed is that standbys have taken their turns.
pub spec fn has_only_stepped_in(before: State, after: State) -> Bool {
  after.differs_only_in_crews(before) and every id: Text {
    has_stayed(before, after, id) or has_taken_turn(before, after, id)
  }
}

pub spec fn has_stayed(before: State, after: State, id: Str) -> Bool {
  after.seats.row(id) == before.seats.row(id) and after.standbys.row(id) == before.standbys.row(id)
}

// They've left the list for a seat that was all that its boat lacked, in a post that they offered
// and may fill, and nobody who is still on the list should have gone first.
spec fn has_taken_turn(before: State, after: State, id: Str) -> Bool {
  standby = before.standbys.row(id) else return false
  seat = after.seats.row(id) else return false
  before.seats.row(id) is none
    and after.standbys.row(id) is none
    and before.is_fillable(seat.boat_id, seat.post)
    and (seat.post is :helper or (standby.offer is :drive and before.drivers.row(id) == :approved))
    and after.has_nobody_before(standby, seat.post)
}

// They have the seat or the offer that they had, unless they've gone from the list to a seat.
pub spec fn has_stayed_or_stepped_in(before: State, after: State, id: Str) -> Bool {
  has_stayed(before, after, id)
    or (before.standbys.row(id) is not none
      and before.seats.row(id) is none
      and after.standbys.row(id) is none
      and after.seats.row(id) is not none)
}

// The reader of an empty seat is told who would be next once they had left the list themselves.
pub proof fn leaving_the_list(before: State, after: State, now: Moment, post: Post, id: Str) {
  require after.regatta == before.regatta
  require after.standbys.row(id) is none, after.standbys.differs_only_at(before.standbys, id)
  claim next_for(after, now, post) == next_for(before, now, post, id)
}

proof fn stepping_in_leaves_no_gap(before: State, after: State) {
  require has_only_stepped_in(before, after)
  claim after.has_no_new_gap(before)
  claim every boat_id: Text {
    every post: Post {
      if before.is_filled(boat_id, post) { after.is_filled(boat_id, post) }
    }
  }
}

proof fn steps_add_up(first: State, second: State, third: State) {
  require has_only_stepped_in(first, second), has_only_stepped_in(second, third)
  claim has_only_stepped_in(first, third)

  stepping_in_leaves_no_gap(first, second)
}
