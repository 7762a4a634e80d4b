// When a boat has just one seat filled, a suitable standby takes the other.
//
// A mutation that may leave a boat one short, or add an offer, calls this before it ends.
import ../share/club { Post }
import ./lineup
import ./seats
import ./state { Seat, State }

// Returns the standby whose turn it is for a post. Nobody steps in once the regatta is over.
pub fn next_for(db: State, now: Moment, post: Post, except_id: Str? = none) -> Text? {
  if db.regatta.is_over(now) { return none }

  // Drivers are scarce, so those who offered only to help go first.
  db.standbys.all()
    .to_list()
    .filter(((id, standby)) => id != except_id and standby.offer.covers(post))
    .min_by(((_, standby)) => (standby.offer is :drive, standby.number))?.0
}

// Returns who would step in if this member lost their seat.
pub fn replacement(db: State, now: Moment, member_id: Str) -> Text? {
  held = try db.seats.get(member_id)
  if lineup.is_crewed(db, held.boat_id) { next_for(db, now, held.post) } else { none }
}

// Seats a standby there, if that's all that the boat lacks. `vacated` has the seats that this
// change has emptied.
pub fn fill(edit db: State, now: Moment, boat_id: Str, post: Post, vacated: [Seat] = []) {
  if not db.is_short_of(boat_id, post) { return }
  id = next_for(db, now, post) else return
  replaced = vacated.first_where(it => it.boat_id == boat_id and it.post == post)
  seats.seat(edit db, id, boat_id, post, replaced?.boarded()) catch _ {
    panic("a standby has no seat, and offers only what they may do")
  }
}

// Drivers' seats go first, and then helpers', each in the order that the boats were added.
pub fn fill_all(edit db: State, now: Moment, vacated: [Seat] = []) {
  for post in [Post.driver, Post.helper] {
    for boat_id in db.boats.all().keys() { fill(edit db, now, boat_id, post, vacated) }
  }
}

// They have the seat or the offer that they had, unless they've gone from the list to a seat.
pub spec fn has_stayed_or_stepped_in(before: State, after: State, id: Str) -> Bool {
  if after.standbys.row(id) == before.standbys.row(id) {
    after.seats.row(id) == before.seats.row(id)
  } else {
    after.standbys.row(id) is none
      and before.seats.row(id) is none
      and after.seats.row(id) is not none
  }
}
