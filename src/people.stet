// What organizers do to other people's accounts. They can demote or remove each other. Nobody can
// change their own, so an organizer is always left.
//
// Nothing here sets a password or an address, since whoever can do that can sign in as anyone.
// People choose their own passwords, by a link that's mailed to them.
import calls { Seen }
import fields
import server/backend { After, Now, Staff, Tx }
import server/members
import server/password_reset
import ./account { UserName }
import ./account_mail
import ./lineup { Lineup }
import ./notices
import ./roles { Role }
import ./sample
import ./seats
import ./spelling { is_same_name }
import ./state { database, Driving, State }
import ./stepping_in

// If the role went to whoever joined first, a stranger could take over a new server. If no
// organizer can sign in, a new ADMIN_EMAIL adds another, who can then remove the old ones.
pub fn add_first_organizer() {
  members.add_admin_from_env_with(
    "ADMIN_EMAIL",
    "ADMIN_PASSWORD",
    database,
    Role.organizer.rank(),
    (draft, organizer) => { draft.state.names.insert(organizer.id, "The organizer") },
  )
}

pub type Standing = newcomer | invited | member | organizer | removed | sample

// `seat` is worded as in "Puffin's driver", and `standby` is the name of whoever would step into
// it.
pub data Person {
  key id: Text,
  name: Text,
  email: Text,
  standing: Standing,
  driving: Driving?,
  seat: Text?,
  standby: Text?,
  is_driving: Bool,
  is_me: Bool,
}

pub Person is fields.Fields

export query list(staff: Staff, now: Now) -> List<Person> {
  db = database.state()
  accounts = database.members().list().items
  accounts.map(member => person(db, now, staff, member.id, member.name, standing(member)))
    + sample.member_ids(db).map(id => person(db, now, staff, id, "", :sample))
}

fn person(
  db: State,
  now: Moment,
  viewer: Staff,
  id: Str,
  email: Str,
  standing: Standing,
) -> Person {
  Person {
    id,
    name: account.name_of(db, id),
    email,
    standing,
    driving: db.drivers.get(id),
    seat: seats.seat_name(db, id),
    standby: stepping_in.replacement(db, now, id).map(it => account.name_of(db, it)),
    is_driving: db.seats.get(id)?.post == :driver,
    is_me: id == viewer.id,
  }
}

fn standing(member: members.Member) -> Standing {
  if member.disabled { return :removed }
  if member.invited { return :invited }
  match roles.with_rank(member.role) {
    :newcomer => :newcomer
    :member => :member
    :organizer => :organizer
  }
}

// Returns their id if they're as the organizer last saw them. She mustn't empty a seat that's been
// taken since, or turn away someone who has been let in.
pub fn check_unchanged(db: State, tx: Tx, staff: Staff, seen: Seen<Person>) -> Text {
  claim if succeeds { result == seen.value.id }

  id = seen.value.id
  email = tx.members.get(id)?.name else ""
  seen.check_unchanged(person(db, tx.now, staff, id, email, standing_of(tx, id)))
  id
}

fn standing_of(tx: Tx, id: Str) -> Standing {
  if sample.is_sample(id) { return :sample }
  standing(tx.members.get(id) else fail calls.not_found("That person is no longer on the list."))
}

// Adds a member, and mails them a link. Until they've used it, inviting them again sends a new one.
// Checking the mail settings needs a port, which a transaction can't use. So this returns `After`,
// and Invitation's `save` is the transaction.
export mutation invite(_: Staff, name: UserName, email: Text) -> After<Invitation, ()> {
  account_mail.check_can_send()
  After(Invitation { name, email })
}

data Invitation { name: UserName, email: Text }

Invitation is backend.Change {
  fn save(self, staff: Staff, edit db: State, edit tx: Tx) {
    member = password_reset.invite(edit tx, @email, members.as_staff(staff), database)
    members.set_role(edit tx, member.id, Role.member.rank(), members.as_staff(staff), database)
    match db.names.get(member.id) {
      none => db.names.insert(member.id, @name)

      // A couple may share an address, but the second mustn't inherit the first's seat or approval.
      some(name) => if not is_same_name(name, @name) {
        fail calls.invalid(
          "{name} is already invited at that address, and each member needs their own."
        )
      }
    }
  }
}

export mutation let_in(staff: Staff, edit _db: State, edit tx: Tx, id: Text) {
  if standing_of(tx, id) is not :newcomer {
    fail calls.invalid("They're no longer waiting to be let in.")
  }

  members.set_role(edit tx, id, Role.member.rank(), members.as_staff(staff), database)
  notices.add_let_in(edit tx, id)
}

export mutation set_organizer(staff: Staff, edit _db: State, edit tx: Tx, id: Text, is_one: Bool) {
  if standing_of(tx, id) is not (:member | :organizer) {
    fail calls.invalid("Only a member who has joined can be an organizer.")
  }

  role: Role = if is_one { :organizer } else { :member }
  members.set_role(edit tx, id, role.rank(), members.as_staff(staff), database)
}

// They're signed out, and can't sign in. Someone who was only invited is forgotten altogether,
// which ends their link and frees their address.
export mutation remove(staff: Staff, edit db: State, edit tx: Tx, seen: Seen<Person>) {
  spec standby_id = stepping_in.replacement(old db, (old tx).now, seen.value.id)
  claim if succeeds { has_released(old db, db, seen.value.id) }
  claim if succeeds and (old db).is_valid() {
    seats.has_left(old db, db, seen.value.id, standby_id)
      and has_closed_up(old db, Lineup.of(old db), Lineup.of(db), tx.now, seen.value.id)
  }

  id = check_unchanged(db, tx, staff, seen)
  seats.vacate(edit db, tx.now, id)
  spec vacated = db
  release_sign_ups(edit db, id)
  if standing_of(tx, id) is :invited {
    members.withdraw_invitation(edit tx, id, members.as_staff(staff), database)
    db.names.remove(id)
  } else {
    members.disable(edit tx, id, members.as_staff(staff), database)
  }

  proof if (old db).is_valid() {
    lineup.keeping_the_seats(vacated, db)
    prove db.has_no_new_gap(vacated)
    lineup.leaving(old db, db, number => (old db).entries.row(number)?.owner != id)
  }
}

// Someone who has left mustn't count as crew, or keep a place from another child.
pub fn release_sign_ups(edit db: State, id: Str) {
  claim has_released(old db, db, id)
  claim db.seats.differs_only_at(old db.seats, id)
    and db.standbys.differs_only_at(old db.standbys, id)
  claim db.differs_only_in_sign_ups(old db)

  db.seats.remove(id)
  db.standbys.remove(id)
  db.drivers.remove(id)
  numbers = db.entries.all().keys()
  for done, number in numbers {
    invariant every other: Int {
      identical(
        db.entries.row(other),
        if numbers[..done].has(other) and (old db).entries.row(other)?.owner == id {
          none
        } else {
          (old db).entries.row(other)
        },
      )
    }

    if db.entries.get(number)?.owner == id { db.entries.remove(number) }
  }
}

// They're left with nothing, and everyone else is left with just the approval and the entries that
// they had.
spec fn has_released(before: State, after: State, id: Str) -> Bool {
  after.seats.row(id) is none
    and after.standbys.row(id) is none
    and after.drivers.row(id) is none
    and after.drivers.differs_only_at(before.drivers, id)
    and every number: Int {
      identical(
        after.entries.row(number),
        if before.entries.row(number)?.owner == id { none } else { before.entries.row(number) },
      )
    }
}

// Their own dinghies go first, so another child is only beached if that still leaves too few
// places.
spec fn has_closed_up(before: State, was: Lineup, after: Lineup, now: Moment, id: Str) -> Bool {
  after.has_settled(
    was.afloat().filter(number => before.entries.row(number)?.owner != id),
    was.beach().filter(number => before.entries.row(number)?.owner != id),
    (was.crewed_boats - Int(seats.is_irreplaceable(before, now, id))) * was.cover,
  )
}

// A removed organizer comes back as an ordinary member. That's done here and not as they're
// removed, since there are removed accounts that still have the role.
export mutation restore(staff: Staff, edit _db: State, edit tx: Tx, id: Text) {
  if tx.members.get(id) is some(it) and it.disabled and it.role >= Role.organizer.rank() {
    members.set_role(edit tx, id, Role.member.rank(), members.as_staff(staff), database)
  }

  members.enable(edit tx, id, members.as_staff(staff), database)
}
