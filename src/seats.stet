// Taking a seat in a safety boat, and giving it up.
import calls { Seen }
import server/backend { Staff, Tx }
import ../share/club { Post }
import ./access
import ./account
import ./boats
import ./lineup { Lineup, crews, is_in_full_crew }
import ./state { Seat, State }
import ./stepping_in

// As in "Puffin's driver", or none if they have no seat.
pub fn seat_name(db: State, member_id: Str) -> Text? {
  held = try db.seats.get(member_id)
  "{(try db.boats.get(held.boat_id)).name}'s {held.post.noun}"
}

// A filled seat as someone saw it when they chose to empty it. It has who would step in, or else
// the entries that this would send back to the beach, so nobody does that to a child unawares.
pub data Holding {
  holder_id: Text,
  boat_id: Text,
  post: Post,
  standby_id: Text?,
  returning: List<Int>,
}

pub fn holding(db: State, now: Moment, queue: Lineup, holder_id: Str, seat: Seat) -> Holding {
  standby_id = stepping_in.replacement(db, now, holder_id)
  breaks_a_crew = lineup.is_crewed(db, seat.boat_id) and standby_id is none
  returning = if breaks_a_crew { queue.first_to_return() } else { [] }
  Holding { holder_id, boat_id: seat.boat_id, post: seat.post, standby_id, returning }
}

// What would happen if a member took an empty seat: who would step in beside them, and the entries
// that would get afloat.
pub data Promise { standby_id: Text?, launched: List<Int> }

pub fn promise(
  db: State,
  now: Moment,
  queue: Lineup,
  member_id: Str,
  boat_id: Str,
  post: Post,
) -> Promise {
  claim result.standby_id
    == if db.is_filled(boat_id, post.other()) {
      none
    } else {
      stepping_in.next_for(db, now, post.other(), member_id)
    }

  claim result.launched
    == if db.is_filled(boat_id, post.other()) or result.standby_id is not none {
      queue.next_to_launch()
    } else {
      []
    }

  is_alone = db.holder(boat_id, post.other()) is none
  standby_id = if is_alone { stepping_in.next_for(db, now, post.other(), member_id) } else { none }
  launched = if is_alone and standby_id is none { [] } else { queue.next_to_launch() }
  Promise { standby_id, launched }
}

// Just those children have been launched, and that standby has the boat's other seat.
spec fn Promise.is_kept(
  self,
  db: State,
  was: Lineup,
  now: Lineup,
  boat_id: Str,
  post: Post,
) -> Bool {
  now.has_launched(was, @launched)
    and if @standby_id is some(id) { is_seated(db, id, boat_id, post.other()) } else { true }
}

export mutation take_seat(edit db: State, edit tx: Tx, boat_id: Text, post: Post) {
  // The rules would all hold if every volunteer were refused, so this says just when one is.
  claim succeeds
    == (access.may_sign_up(old db, old tx, tx.user_id)
      and (old db).seats.row(tx.user_id) is none
      and is_open_to(old db, tx.user_id, boat_id, post))
  claim if succeeds { is_seated(db, tx.user_id, boat_id, post) }

  spec was = Lineup.of(old db)
  spec promised = promise(old db, (old tx).now, was, (old tx).user_id, boat_id, post)
  claim if succeeds { promised.is_kept(db, was, Lineup.of(db), boat_id, post) }

  access.permit_sign_up(db, tx, tx.user_id)
  board(edit db, tx.now, tx.user_id, boat_id, post)

  proof if crews(db) == crews(old db) + 1 {
    lineup.a_crew_makes_the_promised_difference(was, Lineup.of(db))
  }
}

export mutation assign(
  _: Staff,
  edit db: State,
  edit tx: Tx,
  boat_id: Text,
  post: Post,
  member_id: Text,
) {
  claim if succeeds { is_seated(db, member_id, boat_id, post) }

  spec was = Lineup.of(old db)
  spec promised = promise(old db, (old tx).now, was, member_id, boat_id, post)
  claim if succeeds { promised.is_kept(db, was, Lineup.of(db), boat_id, post) }

  access.check_is_member(db, tx.members, member_id)
  board(edit db, tx.now, member_id, boat_id, post)

  proof if crews(db) == crews(old db) + 1 {
    lineup.a_crew_makes_the_promised_difference(was, Lineup.of(db))
  }
}

// Two half crews launch nobody, so one of them may cross over and make a whole one.
export mutation move(edit db: State, edit tx: Tx, boat_id: Text, post: Post) {
  claim succeeds
    == (access.may_sign_up(old db, old tx, tx.user_id)
      and (old db).seats.row(tx.user_id) is some(held)
      and held.boat_id != boat_id
      and not is_in_full_crew(old db, tx.user_id)
      and is_open_to(old db, tx.user_id, boat_id, post))
  claim if succeeds { is_seated(db, tx.user_id, boat_id, post) }

  // The seat keeps the promise that it made while they still sat in their old one.
  spec was = Lineup.of(old db)
  spec promised = promise(old db, (old tx).now, was, (old tx).user_id, boat_id, post)
  claim if succeeds and (old db).has_valid_seats() {
    promised.is_kept(db, was, Lineup.of(db), boat_id, post)
  }

  access.permit_sign_up(db, tx, tx.user_id)
  if not may_move(db, tx.user_id, boat_id) {
    fail calls.invalid("You can only move to another boat while yours is half crewed.")
  }

  unseat(edit db, tx.user_id)
  prove if (old db).has_valid_seats() {
    db.has_no_new_gap(old db)
      and crews(db) == crews(old db)
      and db.is_filled(boat_id, post.other()) == (old db).is_filled(boat_id, post.other())
      and stepping_in.next_for(db, tx.now, post.other(), tx.user_id)
        == stepping_in.next_for(old db, tx.now, post.other(), tx.user_id)
  }

  board(edit db, tx.now, tx.user_id, boat_id, post)

  proof if crews(db) == crews(old db) + 1 {
    lineup.a_crew_makes_the_promised_difference(was, Lineup.of(db))
  }
}

// Leaving a whole crew, or changing seats in one boat, wouldn't launch those whom the seat names.
pub fn may_move(db: State, member_id: Str, boat_id: Str) -> Bool {
  db.seats.get(member_id) is some(held)
    and held.boat_id != boat_id
    and not lineup.is_crewed(db, held.boat_id)
}

export mutation give_up(edit db: State, edit tx: Tx, seen: Seen<Holding>) {
  spec id = seen.value.holder_id
  claim succeeds
    == (access.may_sign_up(old db, old tx, id)
      and (old db).seats.row(id) is some(held)
      and seen.value == holding(old db, tx.now, Lineup.of(old db), id, held))

  // Just those whom the person was warned of go back to the beach.
  claim if succeeds and (old db).is_valid() {
    Lineup.of(db).has_sent_back(Lineup.of(old db), seen.value.returning)
  }

  claim if succeeds and (old db).is_valid() { has_left(old db, db, id, seen.value.standby_id) }

  holder_id = seen.value.holder_id
  access.permit_sign_up(db, tx, holder_id)
  held = db.seats.get(holder_id) else fail calls.not_found("That seat has already been given up.")
  seen.check_unchanged(holding(db, tx.now, Lineup.of(db), holder_id, held))
  vacate(edit db, tx.now, holder_id)
}

// Takes a member out of their seat, if they have one, and lets a standby step into it.
pub fn vacate(edit db: State, now: Moment, member_id: Str) {
  spec was = Lineup.of(old db)
  spec costs_a_crew = is_irreplaceable(old db, now, member_id)
  claim db.differs_only_in_crews(old db)
  claim every id: Text {
    id == member_id or stepping_in.has_stayed(old db, db, id) or db.has_stepped_in(old db, id)
  }

  claim if (old db).is_valid() {
    has_left(old db, db, member_id, stepping_in.replacement(old db, now, member_id))
  }

  claim if (old db).is_valid() { db.regatta.is_over(now) or db.has_no_new_gap(old db) }
  claim if (old db).is_valid() { crews(db) == crews(old db) - Int(costs_a_crew) }
  claim if (old db).is_valid() {
    Lineup.of(db).has_sent_back(was, if costs_a_crew { was.first_to_return() } else { [] })
  }

  held = db.seats.get(member_id) else return
  unseat(edit db, member_id)
  prove stepping_in.next_for(db, now, held.post) == stepping_in.next_for(old db, now, held.post)
  stepping_in.fill(edit db, now, held.boat_id, held.post, [held])

  proof if (old db).is_valid() and costs_a_crew {
    lineup.a_crew_makes_the_promised_difference(Lineup.of(db), was)
  }
}

// They have no seat. That standby has gone from the list to the one that they had, and everyone
// else is where they were.
pub spec fn has_left(before: State, after: State, member_id: Str, standby_id: Text?) -> Bool {
  after.seats.row(member_id) is none and every id: Text {
    if id == standby_id {
      before.seats.row(member_id) is some(held)
        and is_seated(after, id, held.boat_id, held.post)
        and after.standbys.row(id) is none
    } else {
      id == member_id
        or (after.seats.row(id) == before.seats.row(id)
          and after.standbys.row(id) == before.standbys.row(id))
    }
  }
}

// Whether a boat would be left without a full crew if this member lost their seat.
pub spec fn is_irreplaceable(db: State, now: Moment, member_id: Str) -> Bool {
  is_in_full_crew(db, member_id) and stepping_in.replacement(db, now, member_id) is none
}

// Empties a member's seat, if they have one, and leaves it empty.
fn unseat(edit db: State, member_id: Str) {
  claim db.differs_only_in_seats(old db)
  claim db.seats.row(member_id) is none and db.seats.differs_only_at(old db.seats, member_id)
  claim if (old db).has_valid_seats() {
    crews(db) == crews(old db) - Int(is_in_full_crew(old db, member_id))
  }

  claim if (old db).has_valid_seats() {
    every id: Text {
      every post: Post {
        db.is_filled(id, post)
          == ((old db).is_filled(id, post) and not is_seated(old db, member_id, id, post))
      }
    }
  }

  db.seats.remove(member_id)

  proof if (old db).has_valid_seats() { lineup.emptying_a_seat(old db, db, member_id) }
}

fn board(edit db: State, now: Moment, member_id: Str, boat_id: Str, post: Post) {
  claim if succeeds {
    is_seated(db, member_id, boat_id, post) and db.differs_only_in_crews(old db)
  }

  spec is_alone = not (old db).is_filled(boat_id, post.other())
  spec has_standby = not (old db).regatta.is_over(now)
    and any id: Text { id != member_id and (old db).has_offered(id, post.other()) }
  claim if succeeds {
    crews(db) == crews(old db) + Int(has_standby or not is_alone)
  }

  claim if succeeds
      and is_alone
      and stepping_in.next_for(old db, now, post.other(), member_id) is some(id) {
    is_seated(db, id, boat_id, post.other())
  }

  claim if succeeds { db.regatta.is_over(now) or db.has_no_new_gap(old db) }
  claim if succeeds {
    every id: Text {
      id == member_id or stepping_in.has_stayed(old db, db, id) or db.has_stepped_in(old db, id)
    }
  }

  seat(edit db, member_id, boat_id, post)
  proof stepping_in.leaving_the_list(old db, db, now, post.other(), member_id)
  stepping_in.fill(edit db, now, boat_id, post.other())
}

// Fills that seat and no other.
pub fn seat(edit db: State, member_id: Str, boat_id: Str, post: Post, inherited: Int? = none) {
  claim succeeds
    == ((old db).seats.row(member_id) is none and is_open_to(old db, member_id, boat_id, post))
  claim if succeeds {
    has_seated(old db, db, member_id, boat_id, post)
  } else {
    identical(db, old db)
  }

  claim if succeeds {
    crews(db) == crews(old db) + Int((old db).is_filled(boat_id, post.other()))
  }

  claim if (old db).has_one_to_a_seat() { db.has_one_to_a_seat() }
  claim if succeeds { db.seats.row(member_id)?.inherited == inherited }

  check_may_sit(db, member_id, boat_id, post)
  number = db.take_number()
  db.seats.put(member_id, Seat { boat_id, post, number, inherited })
  db.standbys.remove(member_id)

  proof lineup.filling_a_seat(old db, db, member_id, Seat { boat_id, post, number, inherited })
}

// They've gone to that seat, and off the list if they were on it. Nothing else has changed.
pub spec fn has_seated(
  before: State,
  after: State,
  member_id: Str,
  boat_id: Str,
  post: Post,
) -> Bool {
  after.differs_only_in_crews(before)
    and before.seats.row(member_id) is none
    and is_open_to(before, member_id, boat_id, post)
    and is_seated(after, member_id, boat_id, post)
    and after.seats.differs_only_at(before.seats, member_id)
    and after.standbys.row(member_id) is none
    and after.standbys.differs_only_at(before.standbys, member_id)
    and every id: Text {
      every other: Post {
        after.is_filled(id, other)
          == (before.is_filled(id, other) or (id == boat_id and other == post))
      }
    }
}

pub spec fn is_seated(db: State, member_id: Str, boat_id: Str, post: Post) -> Bool {
  db.seats.row(member_id) is some(held) and held.boat_id == boat_id and held.post == post
}

pub spec fn is_open_to(db: State, member_id: Str, boat_id: Str, post: Post) -> Bool {
  db.boats.row(boat_id) is not none
    and not db.is_filled(boat_id, post)
    and (post is :helper or db.drivers.row(member_id) == :approved)
}

fn check_may_sit(db: State, member_id: Str, boat_id: Str, post: Post) {
  claim succeeds == (db.seats.row(member_id) is none and is_open_to(db, member_id, boat_id, post))

  _ = boats.find(db, boat_id)
  name = account.name_of(db, member_id)
  if db.seats.has(member_id) {
    fail calls.invalid("{name} already has a seat, and nobody can hold two.")
  }

  if db.holder(boat_id, post) is not none {
    fail calls.invalid("Someone has just taken that seat.")
  }

  if post is :driver { check_is_approved(db, member_id) }
}

pub fn check_is_approved(db: State, member_id: Str) {
  if db.drivers.get(member_id) != :approved {
    fail calls.forbidden("{account.name_of(db, member_id)} hasn't been approved to drive.")
  }
}
