// The standby list: members with no seat, who have offered to fill one.
import calls
import server/backend { Staff, Tx }
import ../share/club { StandbyOffer }
import ./access
import ./account
import ./seats
import ./state { Standby, State }
import ./stepping_in

// This and the next two return the member's seat if they've stepped into one at once.
export mutation join(edit db: State, edit tx: Tx, offer: StandbyOffer) -> Text? {
  // The rules would all hold if every offer were refused, so these claims say just when one is.
  claim succeeds
    == (access.may_sign_up(old db, old tx, tx.user_id) and may_join(old db, tx.user_id, offer))
  claim if succeeds { has_saved(old db, db, tx.user_id, offer) }

  access.permit_sign_up(db, tx, tx.user_id)
  add(edit db, tx.now, tx.user_id, offer)
}

export mutation join_for(
  _: Staff,
  edit db: State,
  edit tx: Tx,
  member_id: Text,
  offer: StandbyOffer,
) -> Text? {
  claim if succeeds { has_saved(old db, db, member_id, offer) }

  access.check_is_member(db, tx.members, member_id)
  add(edit db, tx.now, member_id, offer)
}

export mutation change_offer(
  edit db: State,
  edit tx: Tx,
  member_id: Text,
  offer: StandbyOffer,
) -> Text? {
  claim succeeds
    == (access.may_sign_up(old db, old tx, member_id)
      and (old db).standbys.row(member_id) is not none
      and may_offer(old db, member_id, offer))
  claim if succeeds { has_saved(old db, db, member_id, offer) }

  access.permit_sign_up(db, tx, member_id)
  standby = find(db, member_id)
  save(edit db, tx.now, member_id, Standby { ..standby, offer })
}

export mutation stand_down(edit db: State, edit tx: Tx, member_id: Text) {
  claim succeeds
    == (access.may_sign_up(old db, old tx, member_id)
      and (old db).standbys.row(member_id) is not none)
  claim if succeeds { db.standbys.row(member_id) is none }
  claim db.standbys.differs_only_at(old db.standbys, member_id)
    and identical(db.seats, old db.seats)

  access.permit_sign_up(db, tx, member_id)
  _ = find(db, member_id)
  db.standbys.remove(member_id)
}

fn add(edit db: State, now: Moment, member_id: Str, offer: StandbyOffer) -> Text? {
  name = account.name_of(db, member_id)
  if db.seats.has(member_id) {
    fail calls.invalid("{name} already has a seat, so can't stand by.")
  }

  if db.standbys.has(member_id) { fail calls.invalid("{name} is already standing by.") }
  number = db.take_number()
  save(edit db, now, member_id, Standby { offer, number })
}

fn save(edit db: State, now: Moment, member_id: Str, standby: Standby) -> Text? {
  if standby.offer is :drive { seats.check_is_approved(db, member_id) }
  db.standbys.put(member_id, standby)
  stepping_in.fill_all(edit db, now)
  seats.seat_name(db, member_id)
}

// Someone who has just been seated mustn't think that they've stood down.
fn find(db: State, member_id: Str) -> Standby {
  if db.standbys.get(member_id) is some(standby) { return standby }
  name = account.name_of(db, member_id)
  fail calls.not_found(match seats.seat_name(db, member_id) {
    some(seat) => "{name} is now {seat}, and is no longer standing by."
    none => "That person is no longer standing by."
  })
}

// This goes with losing approval. They keep their place.
pub fn end_offer_to_drive(edit db: State, member_id: Str) {
  standby = db.standbys.get(member_id) else return
  db.standbys.put(member_id, Standby { ..standby, offer: :help })
}

pub fn in_order(db: State) -> List<(Text, Standby)> {
  claim is_permutation(result, db.standbys.entries())
  claim every i in 1..result.size { result[i - 1].1.number <= result[i].1.number }

  db.standbys.all().to_list().sorted_by(row => row.1.number)
}

spec fn may_offer(db: State, member_id: Str, offer: StandbyOffer) -> Bool {
  offer is :help or db.drivers.row(member_id) == :approved
}

spec fn may_join(db: State, member_id: Str, offer: StandbyOffer) -> Bool {
  db.seats.row(member_id) is none
    and db.standbys.row(member_id) is none
    and may_offer(db, member_id, offer)
}

// They stand by with that offer, or have stepped into a post that it covers. Nobody loses a seat.
spec fn has_saved(before: State, after: State, member_id: Str, offer: StandbyOffer) -> Bool {
  (after.standbys.row(member_id)?.offer == offer
      or (after.seats.row(member_id) is some(seat) and offer.covers(seat.post)))
    and every id: Text {
      id == member_id or stepping_in.has_stayed_or_stepped_in(before, after, id)
    }
}
