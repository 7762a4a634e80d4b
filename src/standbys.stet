// The standby list: members with no seat, who have offered to fill one.
import calls
import server/backend { Staff, Tx }
import ../share/club { StandbyOffer }
import ./access
import ./account
import ./people
import ./state { Standby, State }

export mutation join(edit db: State, edit tx: Tx, offer: StandbyOffer) {
  access.permit_sign_up(db, tx, tx.user_id)
  add(edit db, tx.user_id, offer)
}

export mutation join_for(
  _: Staff,
  edit db: State,
  edit tx: Tx,
  member_id: Text,
  offer: StandbyOffer,
) {
  access.check_is_member(db, tx, member_id)
  add(edit db, member_id, offer)
}

export mutation change_offer(edit db: State, edit tx: Tx, member_id: Text, offer: StandbyOffer) {
  access.permit_sign_up(db, tx, member_id)
  standby = find(db, member_id)
  check_may_offer(db, member_id, offer)
  db.standbys.put(member_id, Standby { ..standby, offer })
}

export mutation stand_down(edit db: State, edit tx: Tx, member_id: Text) {
  access.permit_sign_up(db, tx, member_id)
  _ = find(db, member_id)
  db.standbys.remove(member_id)
}

fn add(edit db: State, member_id: Str, offer: StandbyOffer) {
  name = account.name_of(db, member_id)
  if db.seats.has(member_id) {
    fail calls.invalid("{name} already has a seat, so can't stand by.")
  }

  if db.standbys.has(member_id) { fail calls.invalid("{name} is already standing by.") }
  check_may_offer(db, member_id, offer)
  number = db.take_number()
  db.standbys.insert(member_id, Standby { offer, number })
}

// Someone who has just been seated mustn't think that they've stood down.
fn find(db: State, member_id: Str) -> Standby {
  if db.standbys.get(member_id) is some(standby) { return standby }
  name = account.name_of(db, member_id)
  fail calls.not_found(match people.seat_name(db, member_id) {
    some(seat) => "{name} is now {seat}, and is no longer standing by."
    none => "That person is no longer standing by."
  })
}

fn check_may_offer(db: State, member_id: Str, offer: StandbyOffer) {
  if offer is :drive and db.drivers.get(member_id) != :approved {
    fail calls.forbidden("{account.name_of(db, member_id)} hasn't been approved to drive.")
  }
}

// This goes with losing approval. They keep their place.
pub fn end_offer_to_drive(edit db: State, member_id: Str) {
  standby = db.standbys.get(member_id) else return
  db.standbys.put(member_id, Standby { ..standby, offer: :help })
}

pub fn in_order(db: State) -> List<(Text, Standby)> {
  db.standbys.all().to_list().sorted_by(row => row.1.number)
}
