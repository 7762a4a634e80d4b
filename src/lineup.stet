// Who is afloat, and who waits on the beach.
//
// There's one queue, in the order of entry, and the crewed boats' places go to the front of it. So
// dinghies are confirmed in that order, and when places are lost, those that were confirmed last
// find themselves at the front of the beach.
import ../share/club { Post }
import ../share/places { Place }
import ./state { Cover, Seat, State }

// `queue` has the entries' numbers.
pub type Lineup {
  pub readonly queue: List<Int>,
  pub readonly crewed_boats: Size,
  pub readonly cover: Cover,
}
  // It's in the order of entry, so nobody is in it twice.
  claim every j in 0..@queue.size {
    every i in 0..j { @queue[i] < @queue[j] }
  }

pub fn Lineup.of(db: State) -> Lineup {
  claim result.crewed_boats == crews(db)
  claim result.queue == db.entries.all().keys()
  claim every number: Int {
    result.queue.has(number) == (db.entries.row(number) is not none)
  }

  claim result.cover == db.regatta.cover

  Lineup {
    queue: db.entries.all().keys(),
    crewed_boats: crewed_boat_ids(db).size,
    cover: db.regatta.cover,
  }
}

// How many boats have both seats filled.
pub spec fn crews(db: State) -> Int { boat_ids(db).count(id => has_full_crew(db, id)) }

pub spec fn boat_ids(db: State) -> List<Text> { db.boats.entries().map(row => row.0) }

pub spec fn has_full_crew(db: State, boat_id: Str) -> Bool {
  db.is_filled(boat_id, :driver) and db.is_filled(boat_id, :helper)
}

pub fn is_crewed(db: State, boat_id: Str) -> Bool {
  claim result == has_full_crew(db, boat_id)

  db.holder(boat_id, :driver) is not none and db.holder(boat_id, :helper) is not none
}

// They're in the order that they were crewed, so a new crew leads the dinghies that it launched,
// and the other flocks stay as they are.
pub fn crewed_boat_ids(db: State) -> List<Text> {
  claim is_permutation(result, boat_ids(db).filter(id => has_full_crew(db, id)))

  earliest_first(crewings(db))
}

// A crewed boat, and when each of its crew boarded.
data Crewing { boat_id: Text, driver: Int, helper: Int }

fn crewings(db: State) -> List<Crewing> {
  claim result.map(it => it.boat_id) == boat_ids(db).filter(id => has_full_crew(db, id))
  claim every it in result {
    is_boarded_at(db, it.boat_id, :driver, it.driver)
      and is_boarded_at(db, it.boat_id, :helper, it.helper)
  }

  ids = db.boats.all().keys()
  prove identical(ids, boat_ids(db))
  crewed = ids.filter(id => is_crewed(db, id))
  prove crewed == ids.filter(id => has_full_crew(db, id))
  boats = crewed.map(id => {
    Crewing { boat_id: id, driver: boarded(db, id, :driver), helper: boarded(db, id, :helper) }
  })

  prove boats.map(it => it.boat_id) == crewed
  boats
}

fn earliest_first(boats: [Crewing]) -> List<Text> {
  claim is_permutation(result, boats.map(it => it.boat_id))

  boats.sorted_by(it => max(it.driver, it.helper)).map(it => it.boat_id)
}

fn boarded(db: State, boat_id: Str, post: Post) -> Int {
  claim is_boarded_at(db, boat_id, post, result)

  holder_id = db.holder(boat_id, post) else panic("its boat is crewed")
  db.seats.get(holder_id)?.boarded() else panic("its holder came from this table")
}

pub fn Lineup.places(self) -> Int { @crewed_boats * @cover }

// The confirmed dinghies, in the order that they were confirmed.
pub fn Lineup.afloat(self) -> [Int] {
  claim result.size <= @crewed_boats * @cover

  @queue[..min(@places(), @queue.size)]
}

pub fn Lineup.beach(self) -> [Int] {
  // Every entry is in one place or the other, and nobody waits while there's a free place.
  claim @afloat() + result == @queue
  claim result.is_empty() or @afloat().size == @crewed_boats * @cover

  // No child waits while one who was entered later is afloat.
  claim every waiting in result {
    every racing in @afloat() { racing < waiting }
  }

  @queue[@afloat().size..]
}

// Returns none if there's no such entry.
pub fn Lineup.place_of(self, number: Int) -> Place? {
  claim match result {
    some(place) => @has_at(place, number)
    none => not @queue.has(number)
  }

  ahead = try @queue.find(number)
  if ahead < @places() { :afloat } else { :beach(ahead - @places() + 1) }
}

// Whether it's true to tell someone that their entry has this place.
pub spec fn Lineup.has_at(self, place: Place, number: Int) -> Bool {
  match place {
    :afloat => @afloat().has(number)
    :beach(position) => not @afloat().has(number) and @beach().get(position - 1) == number
  }
}

// The dinghies that a crewed boat leads. The first to be crewed is number 0.
pub fn Lineup.flock(self, boat: Size) -> [Int] {
  claim result.size <= @cover

  start = min(boat * @cover, @queue.size)
  @queue[start..min(start + @cover, @queue.size)]
}

// Who would get afloat if one more boat were crewed.
pub fn Lineup.next_to_launch(self) -> [Int] { @flock(@crewed_boats) }

// Who would go back to the beach if a crewed boat lost someone, whichever boat it was.
pub fn Lineup.first_to_return(self) -> [Int] {
  if @crewed_boats == 0 { [] } else { @flock(@crewed_boats - 1) }
}

// ## What a change may do to it

// Just `returning` have lost their places. They were the last to be confirmed, and they're now at
// the front of the beach, in their order.
pub spec fn Lineup.has_sent_back(self, was: Lineup, returning: [Int]) -> Bool {
  @afloat() + returning == was.afloat() and @beach() == returning + was.beach()
}

// The opposite: just `launched` have gained places, and they came from the front of the beach.
pub spec fn Lineup.has_launched(self, was: Lineup, launched: [Int]) -> Bool {
  @afloat() == was.afloat() + launched and launched + @beach() == was.beach()
}

// It's what the brief makes of these dinghies, once there are this many places. Any that there's no
// room for are the last confirmed, and go to the front of the beach in their order. Any free places
// go to the front of the beach.
pub spec fn Lineup.has_settled(self, confirmed: [Int], waiting: [Int], places: Int) -> Bool {
  if confirmed.size >= places {
    return @afloat() == confirmed[..places] and @beach() == confirmed[places..] + waiting
  }

  launched = min(places - confirmed.size, waiting.size)
  @afloat() == confirmed + waiting[..launched] and @beach() == waiting[launched..]
}

// ## What follows from that

// Whether a crew or the cover was lost, the last to be confirmed go to the front of the beach, in
// their order, and everyone else stays where they were. No proof uses this, but it's about any
// change that keeps the queue, even one that claims less, as `sample.remove` does.
pub proof fn lost_places_go_back_in_order(before: Lineup, after: Lineup) {
  require after.queue == before.queue and after.places() <= before.places()

  spec kept = after.afloat().size
  claim after.afloat() == before.afloat()[..kept]
  claim after.beach() == before.afloat()[kept..] + before.beach()
}

// What a seat says about taking it, or about giving it up, is just what then happens.
pub proof fn a_crew_makes_the_promised_difference(without: Lineup, with_crew: Lineup) {
  require with_crew.queue == without.queue and with_crew.cover == without.cover
  require with_crew.crewed_boats == without.crewed_boats + 1
  claim with_crew.has_launched(without, without.next_to_launch())
  claim without.has_sent_back(with_crew, with_crew.first_to_return())
}

// No child is on the water without a crewed boat to follow.
pub proof fn everyone_afloat_has_a_boat(lineup: Lineup, place: Size) {
  require place < lineup.afloat().size
  claim place / lineup.cover < lineup.crewed_boats
  claim lineup.flock(place / lineup.cover)[place % lineup.cover] == lineup.afloat()[place]
}

// The queue has no order but that of its numbers.
pub proof fn the_queue_is(db: State, numbers: [Int]) {
  require every j in 0..numbers.size {
    every i in 0..j { numbers[i] < numbers[j] }
  }

  require every number: Int { numbers.has(number) == (db.entries.row(number) is not none) }
  claim Lineup.of(db).queue == numbers

  spec queue = Lineup.of(db).queue
  prove every number in queue { numbers.has(number) }
  same_members_sorted(queue, numbers, (a, b) => a < b)
}

pub proof fn entering(before: State, after: State, number: Int) {
  require after.entries.row(number) is not none,
    after.entries.differs_only_at(before.entries, number)
  require every other: Int { before.entries.row(other) is none or other < number }
  claim Lineup.of(after).queue == Lineup.of(before).queue + [number]

  spec was = Lineup.of(before).queue
  the_queue_is(after, was + [number])
}

// When entries go, the rest close up in their order.
pub proof fn leaving(before: State, after: State, stays: fn(Int) -> Bool) {
  require every number: Int {
    (after.entries.row(number) is not none)
      == (before.entries.row(number) is not none and stays(number))
  }

  spec was = Lineup.of(before)
  claim Lineup.of(after).has_settled(
    was.afloat().filter(stays),
    was.beach().filter(stays),
    crews(after) * after.regatta.cover,
  )

  the_queue_is(after, was.queue.filter(stays))
  filter_join(was.afloat(), was.beach(), stays)
}

// Filling a seat adds a crewed boat if the other seat was filled, and otherwise adds none.
pub proof fn filling_a_seat(before: State, after: State, member_id: Str, seat: Seat) {
  require identical(after.boats, before.boats), before.boats.row(seat.boat_id) is not none
  require before.seats.row(member_id) is none, not before.is_filled(seat.boat_id, seat.post)
  require after.seats.row(member_id) == seat, after.seats.differs_only_at(before.seats, member_id)
  claim crews(after) == crews(before) + Int(before.is_filled(seat.boat_id, seat.post.other()))

  prove every id: Text {
    every post: Post {
      (id == seat.boat_id and post == seat.post)
        or after.is_filled(id, post) == before.is_filled(id, post)
    }
  }

  one_boat_changes(before, after, seat.boat_id)
}

pub spec fn is_in_full_crew(db: State, member_id: Str) -> Bool {
  db.seats.row(member_id) is some(seat) and has_full_crew(db, seat.boat_id)
}

// Unseating a member costs a crewed boat if they were in one, and otherwise costs none.
pub proof fn emptying_a_seat(before: State, after: State, member_id: Str) {
  require identical(after.boats, before.boats), before.has_valid_seats()
  require after.seats.row(member_id) is none, after.seats.differs_only_at(before.seats, member_id)
  claim crews(after) == crews(before) - Int(is_in_full_crew(before, member_id))

  if before.seats.row(member_id) is some(seat) {
    one_boat_changes(before, after, seat.boat_id)
  } else {
    prove every id: Text {
      every post: Post { after.is_filled(id, post) == before.is_filled(id, post) }
    }
  }
}

pub proof fn keeping_the_seats(before: State, after: State) {
  require identical(after.boats, before.boats)
  require every id: Text { after.seats.row(id) == before.seats.row(id) }
  claim crews(after) == crews(before)
  claim every id: Text {
    every post: Post { after.is_filled(id, post) == before.is_filled(id, post) }
  }
}

// The flocks depend on when each seat was boarded, and not on who is in it.
pub proof fn keeping_the_boarding_order(before: State, after: State) {
  require identical(after.boats, before.boats),
    before.has_one_to_a_seat(),
    after.has_one_to_a_seat()
  require has_boardings_of(after, before), has_boardings_of(before, after)
  claim crews(after) == crews(before)
  claim crewed_boat_ids(after) == crewed_boat_ids(before)

  prove every id: Text {
    every post: Post { after.is_filled(id, post) == before.is_filled(id, post) }
  }

  prove every id: Text { has_full_crew(after, id) == has_full_crew(before, id) }

  spec ids = boat_ids(before)
  prove identical(boat_ids(after), ids)
  filter_same(ids, id => has_full_crew(after, id), id => has_full_crew(before, id))
  if crewings(before) returns was and crewings(after) returns now {
    prove now.map(it => it.boat_id) == was.map(it => it.boat_id)
    prove every i in 0..was.size { now[i].boat_id == was[i].boat_id }
    prove every i in 0..was.size { now[i] == was[i] }
    prove identical(now, was)
  }
}

pub spec fn has_boardings_of(db: State, other: State) -> Bool {
  every id: Text {
    if other.seats.row(id) is some(seat) {
      is_boarded_at(db, seat.boat_id, seat.post, seat.boarded())
    }
  }
}

spec fn is_boarded_at(db: State, boat_id: Str, post: Post, number: Int) -> Bool {
  any id: Text {
    db.seats.row(id) is some(seat)
      and seat.boat_id == boat_id
      and seat.post == post
      and seat.boarded() == number
  }
}

// Removing a boat costs a crewed one if it was crewed, and otherwise costs none.
pub proof fn removing_a_boat(before: State, after: State, boat_id: Str) {
  require before.boats.row(boat_id) is not none, after.boats.row(boat_id) is none
  require after.boats.differs_only_at(before.boats, boat_id)
  require every id: Text {
    id == boat_id or has_full_crew(after, id) == has_full_crew(before, id)
  }

  claim crews(after) == crews(before) - Int(has_full_crew(before, boat_id))

  prove boat_ids(after).count(id => has_full_crew(before, id))
    == crews(before) - Int(has_full_crew(before, boat_id))
}

proof fn one_boat_changes(before: State, after: State, boat_id: Str) {
  require identical(after.boats, before.boats), before.boats.row(boat_id) is not none
  require every id: Text {
    id == boat_id or has_full_crew(after, id) == has_full_crew(before, id)
  }

  claim crews(after) - Int(has_full_crew(after, boat_id))
    == crews(before) - Int(has_full_crew(before, boat_id))

  spec ids = boat_ids(before)
  if ids.find(boat_id) is some(at) {
    count_differs_at(ids, at, id => has_full_crew(before, id), id => has_full_crew(after, id))
  }
}
