// These tests break each rule on purpose. The mutations never do, so nothing else would notice if a
// rule were weakened or removed.

const regatta_day = time.Date.of(2027, 4, 24) else panic("that's a date")

// Ann is approved, drives Puffin and has entry 2. Entry 1 has been withdrawn.
fn start() -> State {
  var db = State { regatta: Regatta { details: Details { day: regatta_day } }, next_number: 4 }
  db.boats.insert("puffin", Boat { name: "Puffin" })
  db.boats.insert("tern", Boat { name: "Tern" })
  db.drivers.insert("ann", :approved)
  db.seats.insert("ann", seat("puffin", :driver))
  db.entries.insert(2, entry("ann"))
  db
}

fn seat(boat_id: Str, post: Post) -> Seat { Seat { boat_id, post, number: 3 } }

fn entry(owner: Str) -> Private<Entry> {
  Private(owner, Entry { dinghy: Dinghy { sailor: "Mia" }, entered_at: Moment.epoch() })
}

fn is_allowed(
  user_id: Str,
  role: Role = :member,
  now: Moment = Moment.epoch(),
  make_edit: fn(edit State),
) -> Bool {
  before = start()
  var after = copy before, tx = saved_state.fake_tx(user_id, now, role.rank())
  make_edit(edit after)
  saved_state.run_rules(before, after, edit tx)
  tx.broken_rule is none
}

fn enter(edit db: State, owner: Str) {
  number = db.take_number()
  db.entries.insert(number, entry(owner))
}

test "only an organizer can set someone else's name" {
  expect is_allowed("ann", db => db.names.put("ann", "Ann"))
  expect not is_allowed("bo", db => db.names.put("ann", "Ann"))
  expect is_allowed("bo", :organizer, db => db.names.put("ann", "Ann"))
}

test "only an organizer sets up the regatta and its boats" {
  role = each(Role.member, Role.organizer)
  expect is_allowed("ann", role, db => db.boats.remove("tern")) == (role is :organizer)
  expect is_allowed("ann", role, db => { db.regatta.cover = 12 }) == (role is :organizer)
}

test "only an organizer approves drivers" {
  expect is_allowed("bo", db => db.drivers.put("bo", :asked))
  expect not is_allowed("bo", db => db.drivers.put("bo", :approved))
  expect not is_allowed("bo", db => db.drivers.put("cy", :asked))
  expect is_allowed("cy", :organizer, db => db.drivers.put("bo", :approved))
}

test "a member changes only their own seat" {
  expect is_allowed("ann", db => db.seats.remove("ann"))
  expect not is_allowed("bo", db => db.seats.remove("ann"))
  expect is_allowed("bo", :organizer, db => db.seats.remove("ann"))
  expect is_allowed("bo", db => db.seats.put("bo", seat("puffin", :helper)))
  expect not is_allowed("ann", db => db.seats.put("bo", seat("puffin", :helper)))
  expect not is_allowed("bo", :newcomer, db => db.seats.put("bo", seat("puffin", :helper)))
}

test "a member changes only their own entries" {
  expect is_allowed("ann", db => db.entries.remove(2))
  expect not is_allowed("bo", db => db.entries.remove(2))
  expect is_allowed("bo", :organizer, db => db.entries.remove(2))
  expect is_allowed("bo", db => enter(edit db, "bo"))
  expect not is_allowed("bo", db => enter(edit db, "ann"))
  expect not is_allowed("bo", :newcomer, db => enter(edit db, "bo"))
}

test "once the day has ended everywhere, only an organizer changes a sign-up" {
  end = time.parse("2027-04-25T12:00:00Z") else panic("that's a time")
  expect is_allowed("ann", now: end - 1ms, db => db.seats.remove("ann"))
  expect not is_allowed("ann", now: end, db => db.seats.remove("ann"))
  expect not is_allowed("ann", now: end, db => db.entries.remove(2))
  expect is_allowed("bo", :organizer, now: end, db => db.entries.remove(2))
}

test "not even an organizer jumps the queue, or hands on a place in it" {
  expect not is_allowed("bo", :organizer, db => db.entries.put(each(1, 2, 9), entry("bo")))
  expect not is_allowed("bo", :organizer, db => { db.next_number = 1 })
}

test "only an approved member drives, even if they're an organizer" {
  expect not is_allowed("bo", :organizer, db => db.seats.put("bo", seat("tern", :driver)))
  expect not is_allowed("bo", :organizer, db => db.drivers.remove("ann"))
  expect not is_allowed("bo", :organizer, db => db.drivers.put("ann", :asked))
  expect is_allowed("ann", db => db.seats.put("ann", seat("tern", :driver)))
}

test "every seat is in one of the club's boats" {
  expect not is_allowed("bo", :organizer, db => db.boats.remove("puffin"))
  expect not is_allowed("bo", db => db.seats.put("bo", seat("gannet", :helper)))
}

test "no seat holds two people" {
  expect start().seats.has_conflict("bo", seat("puffin", :driver))
  expect not start().seats.has_conflict("bo", seat("puffin", :helper))
}
