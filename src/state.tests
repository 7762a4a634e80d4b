// These tests break each rule on purpose. The mutations never do, so nothing else would notice if a
// rule were weakened or removed.

const regatta_day = time.Date.of(2027, 4, 24) else panic("that's a date")

// These are members as the sample's are, by a name alone, so they need no accounts.
const ann = "sample-ann"
const bo = "sample-bo"
const cy = "sample-cy"

pub fn new_roster() -> State { State {} }

// Ann is approved, drives Puffin and has entry 2. Entry 1 has been withdrawn.
fn start() -> State {
  var db = State { regatta: Regatta { details: Details { day: regatta_day } }, next_number: 4 }
  for id in [ann, bo, cy] { db.names.insert(id, "A member") }
  db.boats.insert("puffin", Boat { name: "Puffin" })
  db.boats.insert("tern", Boat { name: "Tern" })
  db.drivers.insert(ann, :approved)
  db.seats.insert(ann, seat("puffin", :driver))
  db.entries.insert(2, entry(ann))
  db
}

fn seat(boat_id: Str, post: Post) -> Seat { Seat { boat_id, post, number: 3 } }

fn entry(owner: Str, dinghy: Dinghy = Dinghy { sailor: "Mia" }) -> Private<Entry> {
  Private(owner, Entry { dinghy, entered_at: Moment.epoch() })
}

fn is_allowed(
  user_id: Str,
  role: Role = :member,
  now: Moment = Moment.epoch(),
  make_edit: fn(edit State),
) -> Bool {
  before = start()
  var after = copy before, tx = saved_state.fake_tx(user_id, now, role.rank())
  make_edit(edit after)
  saved_state.run_rules(before, after, edit tx)
  tx.broken_rule is none
}

fn enter(edit db: State, owner: Str) {
  number = db.take_number()
  db.entries.insert(number, entry(owner))
}

test "only an organizer can set someone else's name" {
  expect is_allowed(bo, db => db.names.put(bo, "Bo"))
  expect not is_allowed(bo, db => db.names.put("di", "Di"))
  expect is_allowed(bo, :organizer, db => db.names.put("di", "Di"))
}

test "nobody renames someone else" {
  expect not is_allowed(bo, each(Role.member, Role.organizer), db => db.names.put(ann, "Ann"))
}

test "only an organizer sets up the regatta and its boats" {
  role = each(Role.member, Role.organizer)
  expect is_allowed(ann, role, db => db.boats.remove("tern")) == (role is :organizer)
  expect is_allowed(ann, role, db => { db.regatta.cover = 12 }) == (role is :organizer)
}

test "only an organizer approves drivers" {
  expect is_allowed(bo, db => db.drivers.put(bo, :asked))
  expect not is_allowed(bo, db => db.drivers.put(bo, :approved))
  expect not is_allowed(bo, db => db.drivers.put(cy, :asked))
  expect is_allowed(cy, :organizer, db => db.drivers.put(bo, :approved))
}

test "only an organizer keeps an approval under a new name" {
  expect is_allowed(ann, db => db.names.put(ann, " a MEMBER "))
  expect not is_allowed(ann, db => db.names.put(ann, "Dan"))
  expect is_allowed(ann, :organizer, db => db.names.put(ann, "Dan"))
  expect is_allowed(ann, db => {
    db.seats.remove(ann)
    db.drivers.put(ann, :asked)
    db.names.put(ann, "Dan")
  })
}

test "a member changes only their own seat" {
  expect is_allowed(ann, db => db.seats.remove(ann))
  expect not is_allowed(bo, db => db.seats.remove(ann))
  expect is_allowed(bo, :organizer, db => db.seats.remove(ann))
  expect is_allowed(bo, db => db.seats.put(bo, seat("puffin", :helper)))
  expect not is_allowed(ann, db => db.seats.put(bo, seat("puffin", :helper)))
  expect not is_allowed(bo, :newcomer, db => db.seats.put(bo, seat("puffin", :helper)))
}

test "a member changes only their own entries" {
  expect is_allowed(ann, db => db.entries.remove(2))
  expect not is_allowed(bo, db => db.entries.remove(2))
  expect is_allowed(bo, :organizer, db => db.entries.remove(2))
  expect is_allowed(bo, db => enter(edit db, bo))
  expect not is_allowed(bo, db => enter(edit db, ann))
  expect not is_allowed(bo, :newcomer, db => enter(edit db, bo))
}

test "once the day has ended everywhere, only an organizer changes a sign-up" {
  end = time.parse("2027-04-25T12:00:00Z") else panic("that's a time")
  expect is_allowed(ann, now: end - 1ms, db => db.seats.remove(ann))
  expect not is_allowed(ann, now: end, db => db.seats.remove(ann))
  expect not is_allowed(ann, now: end, db => db.entries.remove(2))
  expect is_allowed(bo, :organizer, now: end, db => db.entries.remove(2))
}

test "not even an organizer jumps the queue, or hands on a place in it" {
  expect not is_allowed(bo, :organizer, db => db.entries.put(each(1, 2, 9), entry(bo)))
  expect not is_allowed(bo, :organizer, db => { db.next_number = 1 })
}

test "only an organizer puts a new name on a place in the queue" {
  role = each(Role.member, Role.organizer)
  (sailor, is_new) = each(("Mia", false), (" MIA ", false), ("Mía", true), ("M ia", true))
  dinghy = Dinghy { sailor: SailorName(sailor), class: :topper, sail_number: "900", color: :green }
  expect is_allowed(ann, role, db => db.entries.put(2, entry(ann, dinghy)))
    == (role is :organizer or not is_new)
}

type SignUp = seat | entry | approval | request

fn give(edit db: State, id: Str, sign_up: SignUp) {
  match sign_up {
    :seat => db.seats.put(id, seat("tern", :helper))
    :entry => enter(edit db, id)
    :approval => db.drivers.put(id, :approved)
    :request => db.drivers.put(id, :asked)
  }
}

type Account = member | newcomer | disabled | forgotten

// Returns the id of a new account that has come to this.
fn add_account(edit tx: saved_state.Tx, account: Account) -> Text {
  id = copy members.add_account(edit tx, "di@example.com", members.no_password(), database)
    .to_member().id
  by_app = members.allowed_by_app()
  if account is not :newcomer {
    members.set_role(edit tx, id, Role.member.rank(), by_app, database)
  }

  if account is :disabled { members.disable(edit tx, id, by_app, database) }
  if account is :forgotten { members.remove_account(edit tx, id, by_app, database) }
  id
}

// If `is_old`, the change touches no sign-up, like a removal that forgot to release one.
test "only a member is given a sign-up, or left with one" {
  (account, sign_up, is_old) = (each(Account.all), each(SignUp.all), each(false, true))
  var tx = saved_state.fake_tx(bo, Moment.epoch(), Role.organizer.rank()), before = start()
  id = add_account(edit tx, account)
  before.names.insert(id, "Di")
  if is_old { give(edit before, id, sign_up) }
  var after = copy before
  if not is_old { give(edit after, id, sign_up) }
  saved_state.run_rules(before, after, edit tx)
  expect tx.broken_rule?.text() == match (account, is_old) {
    (:member, _) => none
    (_, false) => some("only a member is given a seat, an entry or an approval")
    (_, true) => some("a removed member holds no seat, entry or approval")
  }
}

test "a member of the sample isn't removed while they have a sign-up" {
  expect not is_allowed(bo, :organizer, db => db.names.remove(ann))
  expect is_allowed(bo, :organizer, db => db.names.remove(cy))
}

test "only an approved member drives, even if they're an organizer" {
  expect not is_allowed(bo, :organizer, db => db.seats.put(bo, seat("tern", :driver)))
  expect not is_allowed(bo, :organizer, db => db.drivers.remove(ann))
  expect not is_allowed(bo, :organizer, db => db.drivers.put(ann, :asked))
  expect is_allowed(ann, db => db.seats.put(ann, seat("tern", :driver)))
}

test "every seat is in one of the club's boats" {
  expect not is_allowed(bo, :organizer, db => db.boats.remove("puffin"))
  expect not is_allowed(bo, db => db.seats.put(bo, seat("gannet", :helper)))
}

test "no seat holds two people" {
  expect start().seats.has_conflict(bo, seat("puffin", :driver))
  expect not start().seats.has_conflict(bo, seat("puffin", :helper))
}
