// The server is compared with a model that follows SPEC.md and NOTES.md word for word. It keeps a
// pile of confirmed entries and a queue, and moves entries between them, which the server never
// does.
import calls { Edit, Seen }
import random
import time
import server/scenarios {
  Checkpoint, Reply, TestClient, checkpoint, day, kill, move_clock, start, wait,
}
import ../share/club { Post, StandbyOffer }
import ../share/places { Place }
import ./account { UserName }
import ./boats
import ./drivers
import ./entries
import ./harbor { Berth }
import ./main { play }
import ./people
import ./regatta { Cover, Details }
import ./scenes {
  add_boat, afloat, as_candidate, as_listed, crew, dinghy_of, entry_of, id_of, invited, names,
  signed_in, told,
}
import ./seats
import ./standbys
import ./swaps

const boat_names: [Str] = ["Puffin", "Tern", "Skua"]

// People are numbered, and the organizer is 0.
const people_count = 9

data Model {
  cover: Int = 6,
  approved: Set<Int> = Set(),
  asking: Set<Int> = Set(),
  new_names: Map<Int, Text> = Map(),
  removed_people: Set<Int> = Set(),
  day: time.Date? = none,
  is_over: Bool = false,
  boats: List<Int> = [0, 1, 2],  // in the order that they were added
  crewed: List<Int> = [],        // in the order of their flocks
  seats: Map<(Int, Post), Int> = Map(),
  standbys: List<(Int, StandbyOffer)> = [],
  owners: Map<Text, Int> = Map(),
  confirmed: List<Text> = [],
  queue: List<Text> = [],
}

fn Model.places(self) -> Int { @boats.count(boat => @is_crewed(boat)) * @cover }

fn Model.entered(self) -> List<Text> { @confirmed + @queue }

fn Model.is_crewed(self, boat: Int) -> Bool {
  @seats.has((boat, :driver)) and @seats.has((boat, :helper))
}

fn Model.offer_of(self, person: Int) -> StandbyOffer? {
  @standbys.first_where(it => it.0 == person)?.1
}

fn Model.leave_list(edit self, person: Int) { @standbys.retain(it => it.0 != person) }

fn Model.set_offer(edit self, person: Int, offer: StandbyOffer) {
  if @standbys.find_where(it => it.0 == person) is some(at) { @standbys[at] = (person, offer) }
}

fn Model.whose_turn(self, post: Post) -> Int? {
  if post is :driver { return @standbys.first_where(it => it.1 is :drive)?.0 }
  if @standbys.first_where(it => it.1 is :help) is some((person, _)) { return person }
  @standbys.first()?.0
}

// A boat that is crewed again within one change keeps its flock.
fn Model.step_in(edit self) {
  @crewed += @boats.filter(boat => @is_crewed(boat) and not @crewed.has(boat))
  for post in [Post.driver, Post.helper] {
    for boat in copy @boats {
      if @is_over or @seats.has((boat, post)) or not @seats.has((boat, post.other())) { continue }
      person = @whose_turn(post) else continue
      @leave_list(person)
      @seats[(boat, post)] = person
      if not @crewed.has(boat) { @crewed.push(boat) }
    }
  }

  @crewed = @crewed.filter(boat => @is_crewed(boat))
}

fn Model.settle(edit self) {
  @step_in()
  places = @places()
  while @confirmed.size > places { @queue.insert(0, @confirmed.remove(@confirmed.size - 1)) }
  while @confirmed.size < places and not @queue.is_empty() { @confirmed.push(@queue.remove(0)) }
}

fn Model.set_day(edit self, new_day: time.Date?) { (@day, @is_over) = (new_day, false) }

fn Model.start_next(edit self, new_day: time.Date?) {
  @set_day(new_day)
  @seats = Map()
  @standbys = []
  @confirmed = []
  @queue = []
}

fn Model.is_member(self, person: Int) -> Bool { not @removed_people.has(person) }

fn Model.name_of(self, person: Int) -> Text { @new_names.get(person) else shown_name(person) }

fn Model.owner_of(self, sailor: Str) -> Int { @owners.get(sailor) else panic("not entered") }

fn Model.seat_of(self, person: Int) -> (Int, Post)? {
  for seat, holder in @seats {
    if holder == person { return seat }
  }

  none
}

fn Model.unseat(edit self, person: Int) { @seats.retain((_, holder) => holder != person) }

fn Model.may_sit(self, person: Int, boat: Int, post: Post) -> Bool {
  @is_member(person)
    and @boats.has(boat)
    and not @seats.has((boat, post))
    and (post is :helper or @approved.has(person))
}

fn Model.may_take(self, person: Int, boat: Int, post: Post) -> Bool {
  @may_sit(person, boat, post) and @seat_of(person) is none
}

fn Model.may_move(self, person: Int, boat: Int, post: Post) -> Bool {
  (from_boat, from_post) = @seat_of(person) else return false
  @may_sit(person, boat, post)
    and @may_change(person, person)
    and from_boat != boat
    and not @seats.has((from_boat, from_post.other()))
}

fn Model.may_hold(self, person: Int, seat: (Int, Post)?) -> Bool {
  seat?.1 != :driver or @approved.has(person)
}

fn Model.seat_name(self, person: Int) -> Text? {
  (boat, post) = try @seat_of(person)
  "{boat_names[boat]}'s {post.noun}"
}

fn Model.place_of(self, sailor: Text) -> Place {
  if @confirmed.has(sailor) { return :afloat }
  :beach((@queue.find(sailor) else panic("not entered")) + 1)
}

// Tries filling a seat, to see who steps in and who gets afloat. It's never the reader.
fn Model.after_taking(self, reader: Int, boat: Int, post: Post) -> Model {
  var trial = copy self
  trial.leave_list(reader)
  trial.seats[(boat, post)] = people_count
  trial.settle()
  trial
}

// Tries emptying a seat, to see who steps in or who goes back.
fn Model.after_emptying(self, boat: Int, post: Post) -> Model {
  var trial = copy self
  _ = trial.seats.swap_remove((boat, post))
  trial.settle()
  trial
}

// Returns the name of whoever is in that seat, if they were on the list in `was`.
fn Model.standby_in(self, was: Model, boat: Int, post: Post) -> Text? {
  person = try @seats.get((boat, post))
  if was.offer_of(person) is none { none } else { @name_of(person) }
}

fn Model.sailors_of(self, person: Int) -> List<Text> {
  @entered().filter(sailor => @owner_of(sailor) == person)
}

fn Model.is_signed_up(self, person: Int) -> Bool {
  not @sailors_of(person).is_empty()
    or @seat_of(person) is not none
    or @offer_of(person) is not none
}

fn Model.day_line(self) -> Text {
  date = @day else return "No day is set for the regatta."
  weekdays = ["Monday", "Tuesday", "Wednesday", "Thursday", "Friday", "Saturday", "Sunday"]
  (weekday, month) = (weekdays[date.weekday() - 1], time.month_names[date.month - 1])
  "The regatta is on {weekday}, {month} {date.day}, {date.year}."
}

// Whether a step by `actor`, which led here from `was`, is worth a mail to `person`.
fn Model.has_news(self, was: Model, actor: Int, person: Int) -> Bool {
  sailors = @sailors_of(person)
  has_moved =
    sailors.any(it => was.entered().has(it) and was.confirmed.has(it) != @confirmed.has(it))
  has_changed = sailors != was.sailors_of(person)
    or @seat_of(person) != was.seat_of(person)
    or @offer_of(person) != was.offer_of(person)
  @is_member(person) and (has_moved or (has_changed and actor != person))
}

fn Model.news(self, person: Int) -> List<Text> {
  var lines = @sailors_of(person).map(sailor => match @place_of(sailor) {
    :afloat => "{sailor} has a racing place."
    waiting => "{sailor} is {waiting.wording()}, waiting for a racing place."
  })

  if lines.is_empty() { lines.push("You have no dinghy entered.") }
  lines.push(match @seat_name(person) {
    some(seat) => "You're {seat}."
    none => "You have no seat in a safety boat."
  })

  if @offer_of(person) == :help { lines.push("You're standing by to help.") }
  if @offer_of(person) == :drive { lines.push("You're standing by to drive or help.") }
  lines
}

fn Model.may_change(self, person: Int, owner: Int) -> Bool {
  person == 0 or (person == owner and @is_member(person) and not @is_over)
}

// ## The steps
// Each is sent whether or not the model allows it, and returns whether it was done.

// The model, and the real server beside it.
data Club { model: Model, people: List<TestClient>, ids: List<Text>, boat_ids: List<Text> }

// A 500 would mean that a mutation had left it to the store's rules to refuse.
fn agrees(reply: Reply, is_allowed: Bool) -> Bool {
  expect reply.status() < 500
  expect (reply.status() < 300) == is_allowed
  is_allowed
}

fn Club.enter(edit self, person: Int, sailor: Str) -> Bool {
  call = Server.entries.enter(dinghy_of(sailor))
  if not @model.may_change(person, person) { return agrees(@people[person].post_call(call), false) }
  @queue_up(person, sailor, @people[person].send(call))
}

fn Club.enter_for(edit self, person: Int, owner: Int, sailor: Str) -> Bool {
  call = Server.entries.enter_for(dinghy_of(sailor), @ids[owner])
  if person != 0 or not @model.is_member(owner) {
    return agrees(@people[person].post_call(call), false)
  }

  @queue_up(owner, sailor, @people[person].send(call))
}

fn Club.queue_up(edit self, owner: Int, sailor: Str, told: Place) -> Bool {
  @model.owners[sailor] = owner
  @model.queue.push(sailor)
  @model.settle()
  expect told == @model.place_of(sailor)
  true
}

fn Club.edit_entry(edit self, person: Int, sailor: Str, new_name: Str) -> Bool {
  (entry, owner) = (entry_of(@people[0], sailor), @model.owner_of(sailor))
  call = Server.entries.update(entry.number, Edit.of(entry.dinghy, dinghy_of(new_name)))
  is_allowed =
    person == 0 or (@model.may_change(person, owner) and new_name.equals_no_case_ascii(sailor))
  if not agrees(@people[person].post_call(call), is_allowed) { return false }
  @model.owners[new_name] = owner
  if @model.confirmed.find(sailor) is some(at) { @model.confirmed[at] = new_name }
  if @model.queue.find(sailor) is some(at) { @model.queue[at] = new_name }
  true
}

fn Club.withdraw(edit self, person: Int, sailor: Str) -> Bool {
  is_allowed = @model.may_change(person, @model.owner_of(sailor))
  call = Server.entries.withdraw(Seen.of(entry_of(@people[0], sailor)))
  if not agrees(@people[person].post_call(call), is_allowed) { return false }
  @model.confirmed.retain(other => other != sailor)
  @model.queue.retain(other => other != sailor)
  true
}

fn Club.take_seat(edit self, person: Int, boat: Int, post: Post) -> Bool {
  reply = @people[person].post_call(Server.seats.take_seat(@boat_ids[boat], post))
  is_allowed = @model.may_change(person, person) and @model.may_take(person, boat, post)
  if not agrees(reply, is_allowed) { return false }
  @board(person, boat, post)
}

fn Club.assign(edit self, person: Int, volunteer: Int, boat: Int, post: Post) -> Bool {
  reply = @people[person].post_call(Server.seats.assign(@boat_ids[boat], post, @ids[volunteer]))
  if not agrees(reply, person == 0 and @model.may_take(volunteer, boat, post)) { return false }
  @board(volunteer, boat, post)
}

fn Club.move(edit self, person: Int, boat: Int, post: Post) -> Bool {
  reply = @people[person].post_call(Server.seats.move(@boat_ids[boat], post))
  if not agrees(reply, @model.may_move(person, boat, post)) { return false }
  @board(person, boat, post)
}

// However the seat is filled, it launches just those whom it named.
fn Club.board(edit self, person: Int, boat: Int, post: Post) -> Bool {
  promised = @model.after_taking(person, boat, post).confirmed
  @model.unseat(person)
  @model.leave_list(person)
  @model.seats[(boat, post)] = person
  expect afloat(@people[0]) == promised
  true
}

fn Club.give_up(edit self, person: Int, boat: Int, post: Post) -> Bool {
  holder = copy (@model.seats.get((boat, post)) else return false)
  call = Server.seats.give_up(Seen.of(crew(@people[0], boat_names[boat], post).holding))
  if not agrees(@people[person].post_call(call), @model.may_change(person, holder)) { return false }
  @model.unseat(holder)
  true
}

// The organizer is shown the swap, and `person` agrees to it.
fn Club.swap(edit self, person: Int, boat: Int, post: Post, chosen: Int) -> Bool {
  holder = copy (@model.seats.get((boat, post)) else return false)
  theirs = @model.seat_of(chosen)
  asking = Server.swaps.preview(@ids[holder], @ids[chosen])
  is_fair = chosen != holder
    and @model.is_member(chosen)
    and @model.may_hold(chosen, (boat, post))
    and @model.may_hold(holder, theirs)
  if not is_fair { return agrees(@people[0].post_call(asking), false) }
  shown = @people[0].send(asking)
  reply = @people[person].post_call(Server.swaps.agree(Seen.of(shown.swap)))
  if not agrees(reply, person == 0) { return false }
  @model.seats[(boat, post)] = chosen
  if theirs is some(seat) { @model.seats[seat] = holder }
  @model.leave_list(chosen)
  expect [shown.holder, shown.chosen].map(it => (it.name, it.seat))
    == [holder, chosen].map(it => (@model.name_of(it), @model.seat_name(it)))
  true
}

fn Club.approve(edit self, person: Int) -> Bool {
  reply = @people[0].post_call(Server.drivers.approve(as_candidate(@people[0], @ids[person])))
  if not agrees(reply, @model.is_member(person)) { return false }
  @model.approved.add(person)
  _ = @model.asking.swap_remove(person)
  true
}

fn Club.rename(edit self, person: Int, name: Str) -> Bool {
  was = @model.name_of(person)
  loses_approval =
    person != 0 and @model.approved.has(person) and not name.equals_no_case_ascii(was)
  is_driving = @model.seat_of(person)?.1 == :driver
  reply = @people[person].post_call(Server.account.rename(Edit.of(UserName(was), UserName(name))))
  is_allowed = @model.is_member(person) and not (loses_approval and is_driving)
  if not agrees(reply, is_allowed) { return false }
  @model.new_names[person] = name
  if loses_approval {
    _ = @model.approved.swap_remove(person)
    @model.asking.add(person)
    @model.set_offer(person, :help)
  }

  true
}

fn Club.revoke(edit self, person: Int) -> Bool {
  @people[0].send(Server.drivers.revoke(as_listed(@people[0], @ids[person])))
  _ = @model.approved.swap_remove(person)
  _ = @model.asking.swap_remove(person)
  @model.set_offer(person, :help)
  @model.seats.retain((seat, holder) => holder != person or seat.1 is :helper)
  true
}

fn Club.set_cover(edit self, cover: Int) -> Bool {
  _ = @people[0].send(Server.regatta.set_cover(Edit.of(Cover(@model.cover), Cover(cover))))
  @model.cover = cover
  true
}

fn Club.remove_boat(edit self, boat: Int) -> Bool {
  listed = @people[0].send(Server.regatta.setup()).boats.first_where(it => it.id == @boat_ids[boat])
  expect (listed is not none) == @model.boats.has(boat)
  seen = listed else return false
  @people[0].send(Server.boats.remove(Seen.of(seen)))
  was_afloat = @model.confirmed.size
  @model.boats.retain(other => other != boat)
  @model.seats.retain((seat, _) => seat.0 != boat)
  @model.settle()
  expect seen.returning == was_afloat - @model.confirmed.size
  true
}

fn Club.replace_boat(edit self, boat: Int) -> Bool {
  if @model.boats.has(boat) { return false }
  @model.boats.push(boat)
  @boat_ids[boat] = add_boat(@people[0], boat_names[boat])
  true
}

// Their client is kept, so that later steps try its old session.
fn Club.remove_member(edit self, person: Int) -> Bool {
  reply = @people[0].post_call(Server.people.remove(as_listed(@people[0], @ids[person])))
  if not agrees(reply, person != 0) { return false }
  @model.removed_people.add(person)
  @model.leave_list(person)
  @model.unseat(person)
  _ = @model.approved.swap_remove(person)
  _ = @model.asking.swap_remove(person)
  theirs = @model.sailors_of(person)
  @model.confirmed.retain(sailor => not theirs.has(sailor))
  @model.queue.retain(sailor => not theirs.has(sailor))
  true
}

fn Club.restore(edit self, person: Int) -> Bool {
  if not @model.removed_people.swap_remove(person) { return false }
  @people[0].send(Server.people.restore(@ids[person]))
  @people[person] = signed_in(shown_name(person))
  true
}

fn Club.start_next(edit self) -> Bool {
  sign_ups = @people[0].send(Server.regatta.setup()).sign_ups
  @people[0].send(Server.regatta.start_next(Seen.of(sign_ups)))
  @model.start_next(none)
  true
}

fn Club.stand_by(edit self, person: Int, member: Int, offer: StandbyOffer) -> Bool {
  call = if person == member {
    Server.standbys.join(offer)
  } else {
    Server.standbys.join_for(@ids[member], offer)
  }

  is_allowed = @model.may_change(person, member)
    and @model.is_member(member)
    and @model.seat_of(member) is none
    and @model.offer_of(member) is none
    and (offer is :help or @model.approved.has(member))
  if not agrees(@people[person].post_call(call), is_allowed) { return false }
  @model.standbys.push((member, offer))
  true
}

fn Club.change_offer(edit self, person: Int, member: Int, offer: StandbyOffer) -> Bool {
  reply = @people[person].post_call(Server.standbys.change_offer(@ids[member], offer))
  is_allowed = @model.may_change(person, member)
    and @model.offer_of(member) is not none
    and (offer is :help or @model.approved.has(member))
  if not agrees(reply, is_allowed) { return false }
  @model.set_offer(member, offer)
  true
}

fn Club.stand_down(edit self, person: Int, member: Int) -> Bool {
  reply = @people[person].post_call(Server.standbys.stand_down(@ids[member]))
  is_allowed = @model.may_change(person, member) and @model.offer_of(member) is not none
  if not agrees(reply, is_allowed) { return false }
  @model.leave_list(member)
  true
}

fn Club.new_day(self, new_day: time.Date?) -> Edit<Details> {
  was = @people[0].send(Server.regatta.setup()).details
  Edit.of(was, Details { ..was, day: new_day })
}

// None, or one of two days that are to come.
fn pick_day(edit dice: random.Rng) -> time.Date? {
  if dice.below(3) == 0 { none } else { time.Date.of(2030, 5, dice.below(2) + 1) }
}

// She hasn't been asked, so this is refused if it would carry a sign-up over to another day.
fn Club.save_day(edit self, new_day: time.Date?) -> Bool {
  is_empty = @model.entered().is_empty() and @model.seats.is_empty() and @model.standbys.is_empty()
  reply = @people[0].post_call(Server.regatta.update(@new_day(new_day)))
  if not agrees(reply, is_empty or new_day == @model.day) { return false }
  @model.set_day(new_day)
  true
}

fn Club.save_as_next(edit self, new_day: time.Date?) -> Bool {
  seen = Seen.of(@people[0].send(Server.regatta.setup()).sign_ups)
  reply = @people[0].post_call(Server.regatta.save_as_next(seen, @new_day(new_day)))
  if not agrees(reply, new_day != @model.day) { return false }
  @model.start_next(new_day)
  true
}

fn Club.finish(edit self) -> Bool {
  if @model.is_over { return false }
  today = time.date(Moment.epoch() + Duration.from_ms(checkpoint().at))
  _ = @people[0].send(Server.regatta.postpone(@new_day(today)))
  wait(5s)
  move_clock(day * 2)
  @model.day = today
  @model.is_over = true
  true
}

fn Club.keep_sign_ups(edit self, new_day: time.Date?) -> Bool {
  _ = @people[0].send(Server.regatta.postpone(@new_day(new_day)))
  @model.set_day(new_day)
  true
}

// ## What everyone is shown

fn Club.compare(self, viewer: Int) {
  if not @model.is_member(viewer) {
    expect @people[viewer].send(Server.harbor.get()) fails e and e.kind is :signed_out
    return @compare(0)
  }

  shown = @people[viewer].send(Server.harbor.get())
  expect shown.crewed.size + shown.moored.size == @model.boats.size
  expect shown.crewed.map(boat => boat.id) == @model.crewed.map(boat => @boat_ids[boat])
  expect shown.standbys.map(it => (it.name, it.offer, it.is_me, it.may_change))
    == @model.standbys.map(((person, offer)) => {
      (@model.name_of(person), offer, person == viewer, @model.may_change(viewer, person))
    })

  flocks = shown.crewed.flat_map(boat => boat.flock)
  expect names(flocks) == @model.confirmed and names(shown.beach) == @model.queue
  expect shown.crewed.all(boat => boat.flock.size <= @model.cover)
  expect shown.moored.all(boat => boat.flock.is_empty())
  for sailor in flocks + shown.beach {
    name: Text = sailor.entry.dinghy.sailor
    owner = @model.owner_of(name)
    expect sailor.place == @model.place_of(name) and sailor.family == @model.name_of(owner)
    expect sailor.is_mine == (owner == viewer)
      and sailor.may_change == @model.may_change(viewer, owner)
  }

  for boat in shown.crewed + shown.moored {
    index = @boat_ids.find(boat.id) else panic("no such boat")
    for berth in boat.berths { @compare_berth(viewer, index, berth) }
  }
}

fn Club.compare_berth(self, viewer: Int, boat: Int, berth: Berth) {
  match berth.occupant {
    :crew(it) => {
      holder = @ids.find(it.holding.holder_id) else panic("no such person")
      expect @model.seats.get((boat, berth.post)) == holder
      trial = @model.after_emptying(boat, berth.post)
      expect names(it.returning) == @model.confirmed.filter(one => not trial.confirmed.has(one))
      expect it.standby == trial.standby_in(@model, boat, berth.post)
      expect it.may_change == @model.may_change(viewer, holder)
    }
    :vacancy(it) => {
      expect not @model.seats.has((boat, berth.post))
      trial = @model.after_taking(viewer, boat, berth.post)
      expect names(it.launches) == trial.confirmed.filter(one => not @model.confirmed.has(one))
      expect it.standby == trial.standby_in(@model, boat, berth.post.other())
      expect (it.seat_action is :take_seat)
        == (@model.may_change(viewer, viewer) and @model.may_take(viewer, boat, berth.post))
      expect (it.seat_action is :move) == @model.may_move(viewer, boat, berth.post)
    }
  }
}

fn Club.compare_mail(self, was: Model, actor: Int, since: Checkpoint) {
  wait(5s)
  for person in 0..people_count {
    news: List<Text>? = if was.asking.has(person) and @model.approved.has(person) {
      ["You can now take a driver's seat."]
    } else if @model.day != was.day and @model.is_signed_up(person) {
      [@model.day_line()] + @model.news(person)
    } else if not was.is_over and @model.has_news(was, actor, person) {
      @model.news(person)
    } else {
      none
    }

    expect told(if person == 0 { "organizer" } else { shown_name(person) }, since) == news
  }
}

// ## The run

fn shown_name(person: Int) -> Text {
  if person == 0 { "The organizer" } else { "member{person}" }
}

fn new_club() -> Club {
  organizer = signed_in("organizer")
  everyone = [copy organizer] + List.filled_by(people_count - 1, i => invited(shown_name(i + 1)).0)
  var club = Club {
    model: Model {},
    ids: everyone.map(id_of),
    people: everyone,
    boat_ids: boat_names.map(name => add_boat(organizer, name)),
  }

  _ = club.set_cover(2)
  for person in 0..people_count - 1 { _ = club.approve(person) }
  club
}

// `weight` is how often a step is tried, compared with the others.
table Step      | weight: Size {
  enter         | 24
  enter_for     | 8
  edit_entry    | 6
  change_case   | 6
  withdraw      | 10
  take_seat     | 70
  assign        | 35
  move          | 70
  give_up       | 8
  swap          | 30
  approve       | 25
  revoke        | 6
  rename        | 6
  capitalize    | 3
  set_cover     | 6
  remove_boat   | 2
  replace_boat  | 20
  remove_member | 6
  restore       | 40
  start_next    | 1
  stand_by      | 30
  change_offer  | 50
  stand_down    | 15
  finish        | 3
  keep_sign_ups | 20
  save_day      | 6
  save_as_next  | 1
}

fn pick_actor(step: Step, model: Model, edit dice: random.Rng) -> Int {
  // Standbys leave few people alone in a boat, so those who are get most of the moves.
  alone = model.seats.filter((seat, _) => not model.is_crewed(seat.0)).values()
  match step {
    :move if not alone.is_empty() and dice.below(4) > 0 => alone[dice.below(alone.size)]
    :enter | :change_case | :take_seat | :move | :rename | :capitalize => dice.below(people_count)

    // Half of these are the organizer's, so that enough of them are allowed.
    :enter_for | :edit_entry | :withdraw | :assign | :give_up | :stand_by | :change_offer
      | :stand_down | :swap => if dice.below(2) == 0 { 0 } else { dice.below(people_count) }
    else => 0
  }
}

fn Club.take(edit self, step: Step, actor: Int, edit dice: random.Rng, new_sailor: Str) -> Bool {
  (person, boat, post) = (dice.below(people_count), dice.below(3), Post.all[dice.below(2)])
  entered = @model.entered()
  sailor = entered.get(dice.below(max(entered.size, 1)))
  (member, offer) =
    (if actor == 0 or dice.below(4) == 0 { person } else { actor }, StandbyOffer.all[dice.below(2)])
  match step {
    :enter => @enter(actor, new_sailor)
    :enter_for => @enter_for(actor, person, new_sailor)
    :edit_entry => sailor is some(name) and @edit_entry(actor, name, new_sailor)
    :change_case => sailor is some(name) and @edit_entry(actor, name, name.upper_ascii())
    :withdraw => sailor is some(name) and @withdraw(actor, name)
    :take_seat => @take_seat(actor, boat, post)
    :assign => @assign(actor, person, boat, post)
    :move => @move(actor, boat, post)
    :give_up => @give_up(actor, boat, post)
    :swap => @swap(actor, boat, post, person)
    :approve => @approve(person)

    // Up to half are of a seated driver, or few would have a standby step in.
    :revoke =>
      @revoke(if post is :driver { @model.seats.get((boat, post)) else person } else { person })
    :rename => @rename(actor, "Parent of {new_sailor}")
    :capitalize => @rename(actor, @model.name_of(actor).upper_ascii())
    :set_cover => @set_cover(dice.below(4) + 1)
    :remove_boat => @remove_boat(boat)
    :replace_boat => @replace_boat(boat)
    :remove_member => @remove_member(person)
    :restore => @restore(person)
    :start_next => @start_next()
    :stand_by => @stand_by(actor, member, offer)
    :change_offer => @change_offer(actor, member, offer)
    :stand_down => @stand_down(actor, member)
    :finish => @finish()
    :keep_sign_ups => @keep_sign_ups(pick_day(edit dice))
    :save_day => @save_day(pick_day(edit dice))
    :save_as_next => @save_as_next(pick_day(edit dice))
  }
}

// The kinds of step that a run has done, that have launched or beached someone, and that have had a
// standby step in.
data Reach {
  done: Set<Step> = Set(),
  launching: Set<Step> = Set(),
  beaching: Set<Step> = Set(),
  stepping_in: Set<Step> = Set(),
  most_flocks: Int = 0,
  has_lost_crew_with_entries: Bool = false,
}

fn Reach.note(edit self, step: Step, was: Model, now: Model) {
  if was.queue.any(it => now.confirmed.has(it)) { @launching.add(step) }
  if was.confirmed.any(it => now.queue.has(it)) { @beaching.add(step) }
  if step is :remove_member and now.places() < was.places() and now.entered() != was.entered() {
    @has_lost_crew_with_entries = true
  }

  @most_flocks = max(@most_flocks, now.confirmed.size.ceil_div(now.cover))
}

fn long_run(seed: Int, length: Int, edit reach: Reach) {
  var club = new_club(), dice = random.new(seed)
  steps = Step.all.flat_map(step => List.filled(step.weight, step))
  for count in 0..length {
    (step, was) = (steps[dice.below(steps.size)], copy club.model)
    (actor, since) = (pick_actor(step, was, edit dice), checkpoint())
    if club.take(step, actor, edit dice, "Sailor {count}") { reach.done.add(step) }
    unsettled = club.model.standbys.size
    club.model.settle()
    if club.model.standbys.size < unsettled { reach.stepping_in.add(step) }
    club.compare_mail(was, actor, since)
    if count == length / 2 {
      kill()
      start([])
    }

    club.compare(dice.below(people_count))
    reach.note(step, was, club.model)
  }
}

fn in_order(steps: Set<Step>) -> List<Step> { Step.all.filter(step => steps.has(step)) }

test "the server agrees with the model through long runs of sign-ups" with scenarios {
  set_time_limit(5m)
  var reach = Reach {}
  for seed in 0..10 { play(() => long_run(seed, 800, edit reach)) }

  // Runs that never did these things would agree with the model, and show nothing.
  expect in_order(reach.done) == Step.all
  expect in_order(reach.launching) == [
    :withdraw, :take_seat, :assign, :move, :set_cover, :remove_member, :stand_by, :change_offer,
    :keep_sign_ups,
  ]
  expect in_order(reach.stepping_in) == [
    :take_seat, :assign, :move, :give_up, :revoke, :remove_member, :stand_by, :change_offer,
    :keep_sign_ups,
  ]
  expect in_order(reach.beaching) == [:give_up, :revoke, :set_cover, :remove_boat, :remove_member]
  expect reach.has_lost_crew_with_entries
  expect reach.most_flocks == boat_names.size
}
