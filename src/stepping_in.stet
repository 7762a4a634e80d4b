// When a boat has just one seat filled, a suitable standby takes the other.
//
// A mutation that may leave a boat one short, or add an offer, calls this before it ends.
import ../share/club { Post }
import ./seats
import ./state { State }

// Returns the standby whose turn it is for a post. Nobody steps in once the regatta is over.
pub fn next_for(db: State, now: Moment, post: Post, except_id: Str? = none) -> Text? {
  if db.regatta.is_over(now) { return none }

  // Drivers are scarce, so those who offered only to help go first.
  db.standbys.all()
    .to_list()
    .filter(((id, standby)) => id != except_id and standby.offer.covers(post))
    .min_by(((_, standby)) => (standby.offer is :drive, standby.number))?.0
}

// Seats a standby there, if that's all that the boat lacks.
pub fn fill(edit db: State, now: Moment, boat_id: Str, post: Post) {
  if not db.is_short_of(boat_id, post) { return }
  id = next_for(db, now, post) else return
  seats.seat(edit db, id, boat_id, post) catch _ {
    panic("a standby has no seat, and offers only what they may do")
  }
}

// Drivers' seats go first, and then helpers', each in the order that the boats were added.
pub fn fill_all(edit db: State, now: Moment) {
  for post in [Post.driver, Post.helper] {
    for boat_id in db.boats.all().keys() { fill(edit db, now, boat_id, post) }
  }
}
