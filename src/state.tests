// These tests break each rule on purpose. The mutations never do, so nothing else would notice if a
// rule were weakened or removed.

const regatta_day = time.Date.of(2027, 4, 24) else panic("that's a date")

// These are members as the sample's are, by a name alone, so they need no accounts.
const ann = "sample-ann"
const bo = "sample-bo"
const cy = "sample-cy"

const di = "sample-di"

pub fn new_roster() -> State { State {} }

// Ann is approved, drives Puffin and has entry 2. Entry 1 has been withdrawn.
fn start() -> State {
  var db = State { regatta: Regatta { details: Details { day: regatta_day } }, next_number: 4 }
  for id in [ann, bo, cy, di] { db.names.insert(id, "A member") }
  db.boats.insert("puffin", Boat { name: "Puffin" })
  db.boats.insert("tern", Boat { name: "Tern" })
  db.drivers.insert(ann, :approved)
  db.seats.insert(ann, seat("puffin", :driver))
  db.entries.insert(2, entry(ann))
  db
}

fn seat(boat_id: Str, post: Post) -> Seat { Seat { boat_id, post, number: 3 } }

fn entry(owner: Str, dinghy: Dinghy = Dinghy { sailor: "Mia" }) -> Private<Entry> {
  Private(owner, Entry { dinghy, entered_at: Moment.epoch() })
}

fn is_allowed(
  user_id: Str,
  role: Role = :member,
  now: Moment = Moment.epoch(),
  before: State = start(),
  make_edit: fn(edit State),
) -> Bool {
  var after = copy before, tx = saved_state.fake_tx(user_id, now, role.rank())
  make_edit(edit after)
  saved_state.run_rules(before, after, edit tx)
  tx.broken_rule is none
}

fn enter(edit db: State, owner: Str) {
  number = db.take_number()
  db.entries.insert(number, entry(owner))
}

test "only an organizer can set someone else's name" {
  expect is_allowed(bo, db => db.names.put(bo, "Bo"))
  expect not is_allowed(bo, db => db.names.put("di", "Di"))
  expect is_allowed(bo, :organizer, db => db.names.put("di", "Di"))
}

test "nobody renames someone else" {
  expect not is_allowed(bo, each(Role.member, Role.organizer), db => db.names.put(ann, "Ann"))
}

test "only an organizer sets up the regatta and its boats" {
  role = each(Role.member, Role.organizer)
  expect is_allowed(ann, role, db => db.boats.remove("tern")) == (role is :organizer)
  expect is_allowed(ann, role, db => { db.regatta.cover = 12 }) == (role is :organizer)
}

test "only an organizer approves drivers" {
  expect is_allowed(bo, db => db.drivers.put(bo, :asked))
  expect not is_allowed(bo, db => db.drivers.put(bo, :approved))
  expect not is_allowed(bo, db => db.drivers.put(cy, :asked))
  expect is_allowed(cy, :organizer, db => db.drivers.put(bo, :approved))
}

test "only an organizer keeps an approval under a new name" {
  expect is_allowed(ann, db => db.names.put(ann, " a MEMBER "))
  expect not is_allowed(ann, db => db.names.put(ann, "Dan"))
  expect is_allowed(ann, :organizer, db => db.names.put(ann, "Dan"))
  expect is_allowed(ann, db => {
    db.seats.remove(ann)
    db.drivers.put(ann, :asked)
    db.names.put(ann, "Dan")
  })
}

test "a member changes only their own seat" {
  expect is_allowed(ann, db => db.seats.remove(ann))
  expect not is_allowed(bo, db => db.seats.remove(ann))
  expect is_allowed(bo, :organizer, db => db.seats.remove(ann))
  expect is_allowed(bo, db => db.seats.put(bo, seat("puffin", :helper)))
  expect not is_allowed(ann, db => db.seats.put(bo, seat("puffin", :helper)))
  expect not is_allowed(bo, :newcomer, db => db.seats.put(bo, seat("puffin", :helper)))
}

test "a member changes only their own entries" {
  expect is_allowed(ann, db => db.entries.remove(2))
  expect not is_allowed(bo, db => db.entries.remove(2))
  expect is_allowed(bo, :organizer, db => db.entries.remove(2))
  expect is_allowed(bo, db => enter(edit db, bo))
  expect not is_allowed(bo, db => enter(edit db, ann))
  expect not is_allowed(bo, :newcomer, db => enter(edit db, bo))
}

test "once the day has ended everywhere, only an organizer changes a sign-up" {
  end = time.parse("2027-04-25T12:00:00Z") else panic("that's a time")
  expect is_allowed(ann, now: end - 1ms, db => db.seats.remove(ann))
  expect not is_allowed(ann, now: end, db => db.seats.remove(ann))
  expect not is_allowed(ann, now: end, db => db.entries.remove(2))
  expect is_allowed(bo, :organizer, now: end, db => db.entries.remove(2))
}

test "not even an organizer jumps the queue, or hands on a place in it" {
  expect not is_allowed(bo, :organizer, db => db.entries.put(each(1, 2, 9), entry(bo)))
  expect not is_allowed(bo, :organizer, db => { db.next_number = 1 })
}

test "only an organizer puts a new name on a place in the queue" {
  role = each(Role.member, Role.organizer)
  (sailor, is_new) = each(("Mia", false), (" MIA ", false), ("Mía", true), ("M ia", true))
  dinghy = Dinghy { sailor: SailorName(sailor), class: :topper, sail_number: "900", color: :green }
  expect is_allowed(ann, role, db => db.entries.put(2, entry(ann, dinghy)))
    == (role is :organizer or not is_new)
}

type SignUp = seat | entry | approval | request

fn give(edit db: State, id: Str, sign_up: SignUp) {
  match sign_up {
    :seat => db.seats.put(id, seat("tern", :helper))
    :entry => enter(edit db, id)
    :approval => db.drivers.put(id, :approved)
    :request => db.drivers.put(id, :asked)
  }
}

type Account = member | newcomer | disabled | forgotten

// Returns the id of a new account that has come to this.
fn add_account(edit tx: saved_state.Tx, account: Account) -> Text {
  id = copy members.add_account(edit tx, "di@example.com", members.no_password(), database)
    .to_member().id
  by_app = members.allowed_by_app()
  if account is not :newcomer {
    members.set_role(edit tx, id, Role.member.rank(), by_app, database)
  }

  if account is :disabled { members.disable(edit tx, id, by_app, database) }
  if account is :forgotten { members.remove_account(edit tx, id, by_app, database) }
  id
}

// If `is_old`, the change touches no sign-up, like a removal that forgot to release one.
test "only a member is given a sign-up, or left with one" {
  (account, sign_up, is_old) = (each(Account.all), each(SignUp.all), each(false, true))
  var tx = saved_state.fake_tx(bo, Moment.epoch(), Role.organizer.rank()), before = start()
  id = add_account(edit tx, account)
  before.names.insert(id, "Di")
  if is_old { give(edit before, id, sign_up) }
  var after = copy before
  if not is_old { give(edit after, id, sign_up) }
  saved_state.run_rules(before, after, edit tx)
  expect tx.broken_rule?.text() == match (account, is_old) {
    (:member, _) => none
    (_, false) => some("only a member is given a seat, an entry or an approval")
    (_, true) => some("a removed member holds no seat, entry or approval")
  }
}

test "a member of the sample isn't removed while they have a sign-up" {
  expect not is_allowed(bo, :organizer, db => db.names.remove(ann))
  expect is_allowed(bo, :organizer, db => db.names.remove(cy))
}

test "only an approved member drives, even if they're an organizer" {
  expect not is_allowed(bo, :organizer, db => db.seats.put(bo, seat("tern", :driver)))
  expect not is_allowed(bo, :organizer, db => db.drivers.remove(ann))
  expect not is_allowed(bo, :organizer, db => db.drivers.put(ann, :asked))
  expect is_allowed(ann, db => db.seats.put(ann, seat("tern", :driver)))
}

test "every seat is in one of the club's boats" {
  expect not is_allowed(bo, :organizer, db => db.boats.remove("puffin"))
  expect not is_allowed(bo, db => db.seats.put(bo, seat("gannet", :helper)))
}

test "no seat holds two people" {
  expect start().seats.has_conflict(bo, seat("puffin", :driver))
  expect not start().seats.has_conflict(bo, seat("puffin", :helper))
}

// ## Standing by

fn stand_by(edit db: State, id: Str, offer: StandbyOffer) {
  number = db.take_number()
  db.standbys.put(id, Standby { offer, number })
}

// Ann and Cy crew Puffin. Di, who is approved, stands by to drive.
fn with_standby() -> State {
  var db = start()
  db.seats.insert(cy, seat("puffin", :helper))
  db.drivers.insert(di, :approved)
  stand_by(edit db, di, :drive)
  db
}

test "a member changes only their own place on the standby list" {
  before = with_standby()
  expect is_allowed(bo, before: before, db => stand_by(edit db, bo, :help))
  expect not is_allowed(bo, :newcomer, before: before, db => stand_by(edit db, bo, :help))
  expect not is_allowed(ann, before: before, db => stand_by(edit db, bo, :help))
  (id, role) = (each(bo, di), each(Role.member, Role.organizer))
  is_permitted = id == di or role is :organizer
  expect is_allowed(id, role, before: before, db => db.standbys.remove(di)) == is_permitted
  expect is_allowed(id, role, before: before, db => offer_only_help(edit db, di)) == is_permitted
}

fn offer_only_help(edit db: State, id: Str) {
  _ = db.standbys.update(id, standby => { standby.offer = :help })
}

test "once the day has ended, a member can only end their offer to drive" {
  (before, end) = (with_standby(), regatta_day.start_of_day() + 36h)
  expect is_allowed(di, now: end, before: before, db => offer_only_help(edit db, di))
  expect not is_allowed(di, now: end, before: before, db => db.standbys.remove(di))
  expect not is_allowed(bo, now: end, before: before, db => stand_by(edit db, bo, :help))
}

test "not even an organizer reorders the standby list" {
  (before, early) = (with_standby(), Standby { offer: :help, number: 1 })
  expect not is_allowed(cy, :organizer, before: before, db => db.standbys.put(each(bo, di), early))
  expect not is_allowed(cy, :organizer, before: before, db => stand_by(edit db, di, :drive))
}

test "a standby is a member with no seat, who offers to drive only if they're approved" {
  before = with_standby()
  expect not is_allowed(bo, :organizer, before: before, db => stand_by(edit db, "stranger", :help))
  expect not is_allowed(bo, :organizer, before: before, db => stand_by(edit db, cy, :help))
  expect not is_allowed(bo, :organizer, before: before, db => stand_by(edit db, bo, :drive))
  expect not is_allowed(bo, :organizer, before: before, db => db.drivers.remove(di))
  expect not is_allowed(
    bo,
    :organizer,
    before: before,
    db => db.seats.put(di, seat("tern", :helper)),
  )
  expect not is_allowed(bo, :organizer, before: before, db => {
    offer_only_help(edit db, di)
    db.drivers.remove(di)
    db.names.remove(di)
  })
}

fn step_in(edit db: State, id: Str, boat_id: Str, post: Post) {
  db.standbys.remove(id)
  db.seats.put(id, seat(boat_id, post))
}

test "a member's change seats only the standby whose turn it is" {
  (id, post, bos_offer) = (each(bo, di), each(Post.all), each(StandbyOffer.all))
  var before = with_standby()
  before.drivers.insert(bo, :approved)
  stand_by(edit before, bo, bos_offer)
  leaver = if post is :driver { ann } else { cy }
  next = if post is :helper and bos_offer is :help { bo } else { di }
  expect (id == next) == is_allowed(leaver, before: before, db => {
    db.seats.remove(leaver)
    step_in(edit db, id, "puffin", post)
  })
}

test "nobody steps into an empty boat, or into a post that they didn't offer" {
  var before = with_standby()
  offer_only_help(edit before, di)
  expect not is_allowed(bo, before: before, db => step_in(edit db, di, "tern", :helper))
  expect not is_allowed(ann, before: before, db => {
    db.seats.remove(ann)
    step_in(edit db, di, "puffin", :driver)
  })
}

test "until the regatta is over, no change leaves a boat one short while a suitable member stands by" {
  (before, end) = (with_standby(), regatta_day.start_of_day() + 36h)
  expect not is_allowed(cy, before: before, db => db.seats.remove(cy))
  expect not is_allowed(bo, before: before, db => db.seats.put(bo, seat("tern", :helper)))
  expect not is_allowed(bo, db => stand_by(edit db, bo, :help))
  expect is_allowed(bo, :organizer, now: end, before: before, db => db.seats.remove(cy))
  expect not is_allowed(bo, :organizer, now: end, before: before, db => {
    db.seats.remove(cy)
    db.keep_sign_ups_for(Details {})
  })

  expect is_allowed(bo, :organizer, before: before, db => {
    offer_only_help(edit db, di)
    db.seats.remove(ann)
  })
}
