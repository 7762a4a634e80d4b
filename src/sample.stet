// A sample club, which an organizer can load to try the roster. Its members have no accounts.
import calls { Seen }
import server/backend { Now, Staff, Tx, User }
import server/private_rows { Private }
import ../share/club { DinghyClass, Post, SailColor }
import ./access { Member }
import ./lineup { Lineup }
import ./people
import ./seats
import ./state {
  Boat, BoatName, Details, Dinghy, Entry, Notice, SailNumber, SailorName, State, Title, UserName,
}
import ./stepping_in

// No account's id begins with this.
const id_prefix = "sample-"

pub fn is_sample(member_id: Str) -> Bool { member_id.starts_with(id_prefix) }

pub fn member_ids(db: State) -> List<Text> { db.names.all().keys().filter(id => is_sample(id)) }

pub fn is_loaded(db: State) -> Bool {
  claim result == any id: Text { is_sample(id) and db.names.row(id) is not none }

  db.names.all().keys().any(id => is_sample(id))
}

const club_name: Title = "Puffin Bay Sailing Club"
const notice: Notice = "Safety crews meet on the slipway at 9:00. The first start is at 10:30."

table Parent | full_name: UserName | may_drive: Bool {
  priya      | "Priya Nair"        | true
  tom        | "Tom Ashworth"      | false
  grace      | "Grace Okafor"      | true
  henrik     | "Henrik Lund"       | false
  rosa       | "Rosa Delgado"      | true
  david      | "David Chen"        | true
  fiona      | "Fiona MacLeod"     | false
  samir      | "Samir Haddad"      | false
  kate       | "Kate Brennan"      | true
  marek      | "Marek Nowak"       | false
  yuki       | "Yuki Tanaka"       | false
  joe        | "Joe Pritchard"     | false
}

fn Parent.id(self) -> Text {
  claim is_sample(result)

  "{id_prefix}{@name}"
}

// Two boats are crewed, one lacks a helper and one is empty, so each kind of seat is on show.
const crews: List<(BoatName, List<(Post, Parent)>)> = [
  ("Tangerine", [(:driver, :priya), (:helper, :tom)]),
  ("Marmalade", [(:driver, :grace), (:helper, :henrik)]),
  ("Clementine", [(:driver, :rosa)]),
  ("Satsuma", []),
]

table Child | sailor: SailorName | parent: Parent | class: DinghyClass | sail: SailNumber
    | color: SailColor {
  anika  | "Anika"  | :priya  | :optimist | "6412"  | :pink
  oscar  | "Oscar"  | :tom    | :topper   | "48210" | :blue
  ada    | "Ada"    | :grace  | :optimist | "5977"  | :yellow
  freja  | "Freja"  | :henrik | :tera     | "3104"  | :green
  mateo  | "Mateo"  | :rosa   | :optimist | "6230"  | :red
  lily   | "Lily"   | :david  | :topper   | "47655" | :purple
  rohan  | "Rohan"  | :priya  | :ilca     | "21873" | :white
  isla   | "Isla"   | :fiona  | :optimist | "6051"  | :green
  zayn   | "Zayn"   | :samir  | :tera     | "2968"  | :red
  niamh  | "Niamh"  | :kate   | :feva     | "7342"  | :yellow
  kuba   | "Kuba"   | :marek  | :topper   | "46019" | :pink
  emeka  | "Emeka"  | :grace  | :mirror   | "70516" | :blue
  hana   | "Hana"   | :yuki   | :optimist | "6588"  | :purple
  alfie  | "Alfie"  | :joe    | :topper   | "48733" | :yellow
  callum | "Callum" | :fiona  | :tera     | "3377"  | :blue
  layla  | "Layla"  | :samir  | :optimist | "6604"  | :red
  ethan  | "Ethan"  | :david  | :optimist | "5840"  | :green
  poppy  | "Poppy"  | :joe    | :feva     | "7719"  | :pink
  finn   | "Finn"   | :kate   | :topper   | "45992" | :white
  zosia  | "Zosia"  | :marek  | :optimist | "6317"  | :blue
}

export mutation load(_: Staff, edit db: State, edit tx: Tx) {
  // Nobody is told of a day that an organizer didn't choose.
  claim db.regatta.details.day == old db.regatta.details.day
  claim if succeeds { has_only_added(old db, db) }
  claim if succeeds { db.regatta.is_over(tx.now) or not db.has_fillable_seat() }
  claim if succeeds and (old db).has_one_to_a_seat() { db.has_one_to_a_seat() }

  if db.boats.size() > 0 or db.entries.size() > 0 {
    fail calls.invalid("The sample can only be loaded while there are no boats and no entries.")
  }

  if db.regatta.details == (Details {}) { db.set_details(Details { club: club_name, notice }) }
  add_parents(edit db)
  add_boats(edit db, edit tx)
  prove has_only_added(old db, db)
  add_children(edit db, tx.now)
  prove has_only_added(old db, db)
  stepping_in.fill_all(edit db, tx.now)
}

fn add_parents(edit db: State) {
  // Their names make them members, who may then be given seats and entries.
  claim has_parents(db)
  claim has_only_added(old db, db)

  for done, parent in Parent.all {
    invariant every i in 0..done { db.names.row(Parent.all[i].id()) is not none }
    invariant has_only_added(old db, db)

    if not db.names.has(parent.id()) { db.names.insert(parent.id(), parent.full_name) }
    if parent.may_drive { db.drivers.put(parent.id(), :approved) }
  }
}

fn add_boats(edit db: State, edit tx: Tx) {
  proved require has_parents(db)
  claim has_only_added(old db, db)
  claim if (old db).has_one_to_a_seat() { db.has_one_to_a_seat() }

  for (name, crew) in crews {
    invariant has_only_added(old db, db)
    invariant if (old db).has_one_to_a_seat() { db.has_one_to_a_seat() }

    boat_id = tx.new_id()
    db.boats.insert(boat_id, Boat { name })
    for (post, parent) in crew {
      invariant has_only_added(old db, db)
      invariant if (old db).has_one_to_a_seat() { db.has_one_to_a_seat() }

      seats.seat(edit db, parent.id(), boat_id, post)
    }
  }
}

fn add_children(edit db: State, now: Moment) {
  proved require has_parents(db)
  claim has_only_added(old db, db)

  for child in Child.all {
    invariant has_only_added(old db, db)

    dinghy = Dinghy {
      sailor: child.sailor,
      class: child.class,
      sail_number: child.sail,
      color: child.color,
    }

    number = db.take_number()
    db.entries.insert(number, Private(child.parent.id(), Entry { dinghy, entered_at: now }))
  }
}

spec fn has_parents(db: State) -> Bool {
  every parent: Parent { db.names.row(parent.id()) is not none }
}

spec fn is_made_up(db: State, id: Str) -> Bool { is_sample(id) and db.names.row(id) is not none }

// There are new boats, and made-up people with their sign-ups. A standby may have been seated, but
// nobody has joined the list, and nothing else has changed for a real member.
spec fn has_only_added(before: State, after: State) -> Bool {
  after.next_number >= before.next_number
    and (every id: Text {
      before.boats.row(id) is none or after.boats.row(id) is not none
    })
    and (every id: Text {
      after.names.row(id) == before.names.row(id)
        or (before.names.row(id) is none and is_sample(id))
    })
    and (every id: Text {
      after.drivers.row(id) == before.drivers.row(id)
        or (is_made_up(after, id) and after.drivers.row(id) == :approved)
    })
    and (every id: Text {
      stepping_in.has_stayed(before, after, id) or has_been_seated(before, after, id)
    })
    and every number: Int {
      identical(after.entries.row(number), before.entries.row(number))
        or (before.entries.row(number) is none
          and before.next_number <= number < after.next_number
          and after.entries.row(number) is some(entry)
          and is_made_up(after, entry.owner))
    }
}

spec fn has_been_seated(before: State, after: State, id: Str) -> Bool {
  (is_made_up(after, id) or before.standbys.row(id) is not none)
    and after.standbys.row(id) is none
    and after.seats.row(id) is some(seat)
    and after.boats.row(seat.boat_id) is not none
    and (seat.post is :helper or after.drivers.row(id) == :approved)
}

// A real child who would go back to the beach if the sample's members were removed.
pub data Returning { number: Int, sailor: Text }

// This tries the removal on a copy, so the question can't differ from what then happens.
export query returning(staff: Staff, db: State, now: Now) -> List<Returning> {
  var trial = copy db

  // allow(lost-edit): it's a dry run.
  remove_members(edit trial, now)
  sent_back(access.viewer(User.of_staff(staff)), Lineup.of(db), trial)
}

// The boats stay, since real members may have taken seats in them.
export mutation remove(_: Staff, edit db: State, edit tx: Tx, seen: Seen<List<Returning>>) {
  claim spares_real_members(old db, db)
  claim if succeeds {
    has_only_real_details(old db.regatta.details, db.regatta.details)
  }

  // Just those whom the organizer was warned of go back to the beach.
  claim if succeeds { are_sent_back(seen.value, Lineup.of(old db), Lineup.of(db)) }

  was = Lineup.of(db)
  remove_members(edit db, tx.now)
  var details = copy db.regatta.details
  if details.club == club_name { details.club = Details {}.club }
  if details.notice == notice { details.notice = Details {}.notice }
  db.set_details(details)

  // A refusal undoes all of that.
  seen.check_unchanged(sent_back(access.actor(tx), was, db))
}

// Nobody steps in until they've all gone, since that may leave a boat empty.
fn remove_members(edit db: State, now: Moment) {
  claim spares_real_members(old db, db)

  vacated = member_ids(db).filter_map(id => db.seats.get(id))
  for id in member_ids(db) {
    invariant spares_real_members(old db, db)
    invariant has_only_released(old db, db)

    people.release_sign_ups(edit db, id)
    db.names.remove(id)
  }

  stepping_in.fill_all(edit db, now, vacated)
}

fn sent_back(viewer: Member, was: Lineup, db: State) -> List<Returning> {
  claim are_sent_back(result, was, Lineup.of(db))

  was_afloat = Set.of(was.afloat())
  Lineup.of(db).beach().filter(number => was_afloat.has(number)).map(number => {
    saved = db.entries.get(number) else panic("its number came from this table")
    Returning { number, sailor: access.entry(viewer, saved).dinghy.sailor }
  })
}

spec fn are_sent_back(children: [Returning], was: Lineup, now: Lineup) -> Bool {
  children.map(child => child.number) == now.beach().filter(it => was.afloat().has(it))
}

// Each member has what they had or else nothing, and no sign-up is new.
spec fn has_only_released(before: State, after: State) -> Bool {
  identical(
    (after.regatta, after.boats, after.next_number),
    (before.regatta, before.boats, before.next_number),
  )
    and (every id: Text {
      (stepping_in.has_stayed(before, after, id)
          and after.drivers.row(id) == before.drivers.row(id))
        or (after.seats.row(id) is none
          and after.standbys.row(id) is none
          and after.drivers.row(id) is none)
    })
    and every number: Int {
      after.entries.row(number) is none
        or identical(after.entries.row(number), before.entries.row(number))
    }
}

spec fn spares_real_members(before: State, after: State) -> Bool {
  (every id: Text {
    is_sample(id)
      or (after.names.row(id) == before.names.row(id)
        and stepping_in.has_stayed_or_stepped_in(before, after, id)
        and after.drivers.row(id) == before.drivers.row(id))
  })
    and every number: Int {
      if before.entries.row(number) is some(entry) and not is_sample(entry.owner) {
        identical(after.entries.row(number), before.entries.row(number))
      }
    }
}

// The sample's words have gone, and whatever an organizer set is as she left it.
spec fn has_only_real_details(was: Details, now: Details) -> Bool {
  now.club != club_name
    and now.notice != notice
    and (now.club == was.club or was.club == club_name)
    and (now.notice == was.notice or was.notice == notice)
    and now.title == was.title
    and now.day == was.day
}
