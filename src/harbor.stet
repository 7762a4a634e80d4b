// The whole roster, as one member sees it.
import json { Json }
import server/backend { Now, User }
import server/private_rows
import ../share/club { Post, StandbyOffer }
import ../share/places { Place }
import ./access { Member }
import ./account
import ./entries { Entry }
import ./lineup { Lineup, has_full_crew }
import ./roles { Role }
import ./sample
import ./seats { Holding }
import ./standbys
import ./state { Cover, Details, State }

// `family` is the name of the member whose entry it is.
pub data Sailor {
  entry: Entry,
  entered_at: Moment,
  family: Text,
  place: Place,
  is_mine: Bool,
  may_change: Bool,
}

// What the viewer can do about an empty seat.
pub type SeatAction = take_seat | move | ask_to_drive | await_approval | nothing

// `standby` is the name of whoever would step in for them.
pub data Crew {
  name: Text,
  holding: Holding,
  standby: Text?,
  returning: List<Sailor>,
  is_me: Bool,
  may_change: Bool,
}

// If the viewer took the seat, `launches` would get afloat, and `standby` would step in beside
// them.
pub data Vacancy { launches: List<Sailor>, standby: Text?, seat_action: SeatAction }

// A page that's already open, or a script, reads it by this name.
pub Vacancy is Json { seat_action as "offer" }

pub type Occupant = crew(Crew) | vacancy(Vacancy)
pub data Berth { key post: Post, occupant: Occupant }
pub data SafetyBoat { key id: Text, name: Text, berths: List<Berth>, flock: List<Sailor> }

// `may_drive` says whether they could offer to.
pub data Standby {
  key id: Text,
  name: Text,
  offer: StandbyOffer,
  may_drive: Bool,
  is_me: Bool,
  may_change: Bool,
}

pub data Harbor {
  regatta: Details,
  cover: Cover,
  is_over: Bool,
  has_sample: Bool,
  is_organizer: Bool,
  may_sign_up: Bool,
  may_drive: Bool,
  places: Int,
  crewed: List<SafetyBoat>,
  moored: List<SafetyBoat>,
  standbys: List<Standby>,
  beach: List<Sailor>,
  next_to_launch: List<Sailor>,
}

export query get(user: User, db: State, now: Now) -> Harbor {
  spec truth = Lineup.of(db)
  spec reader = Reader { id: user.id, now }
  claim succeeds == (user.role >= Role.member.rank())

  // The picture and the start list have just the confirmed dinghies, and the rest are on the beach.
  claim if succeeds {
    result.crewed.flat_map(boat => numbers(boat.flock)) == truth.afloat()
      and shows(db, truth, result.beach, truth.beach())
      and shows(db, truth, result.next_to_launch, truth.next_to_launch())
      and result.places == lineup.crews(db) * db.regatta.cover
  }

  // The flocks go to the boats in this order, which a swap is proved to keep.
  claim if succeeds {
    result.crewed.map(boat => boat.id) == lineup.crewed_boat_ids(db)
  }

  // Each boat is there once, with its own crew.
  claim if succeeds {
    shows_crewed(db, truth, reader, result.crewed)
      and shows_moored(db, truth, reader, result.moored)
  }

  // No child is shown on the water without two people in a boat that has room to look after them.
  claim if succeeds {
    every boat in result.crewed {
      has_full_crew(db, boat.id) and boat.flock.size <= db.regatta.cover
    }
  }

  claim if succeeds {
    every boat in result.moored { boat.flock.is_empty() }
  }

  claim if succeeds { shows_standbys(db, result.standbys, standbys.in_order(db)) }
  claim if succeeds { result.has_sample == sample.is_loaded(db) }

  viewer = access.viewer(user)
  roster = Roster { db, viewer, now, lineup: Lineup.of(db) }
  Harbor {
    regatta: db.regatta.details,
    cover: db.regatta.cover,
    is_over: db.regatta.is_over(now),
    has_sample: sample.is_loaded(db),
    is_organizer: viewer.is_organizer,
    may_sign_up: roster.may_change(viewer.id),
    may_drive: db.drivers.get(viewer.id) == :approved,
    places: roster.lineup.places(),
    crewed: roster.crewed_boats(),
    moored: roster.moored_boats(),
    standbys: roster.standbys(),
    beach: roster.sailors(roster.lineup.beach()),
    next_to_launch: roster.sailors(roster.lineup.next_to_launch()),
  }
}

// What each part of the harbor is worked out from.
type Roster { db: read State, viewer: read Member, now: Moment, lineup: Lineup }

fn Roster.may_change(self, owner_id: Str) -> Bool {
  access.sign_up_refusal(@db, @viewer, @now, owner_id) is none
}

fn Roster.crewed_boats(self) -> List<SafetyBoat> {
  claim shows_crewed(@db, @lineup, @reader(), result)
  claim result.map(boat => boat.id) == lineup.crewed_boat_ids(@db)
  claim result.flat_map(boat => numbers(boat.flock))
    == @lineup.queue[..min(result.size * @lineup.cover, @lineup.queue.size)]

  var boats = List<SafetyBoat>()
  ids = lineup.crewed_boat_ids(@db)
  for i, id in ids {
    // The boats so far are the first to be crewed, and their flocks are the front of the queue.
    invariant boats.map(boat => boat.id) == ids[..i]
    invariant every at, boat in boats {
      shows_boat(@db, @lineup, @reader(), boat, @lineup.flock(at))
    }

    invariant boats.flat_map(boat => numbers(boat.flock))
      == @lineup.queue[..min(i * @lineup.cover, @lineup.queue.size)]

    boats.push(@boat(id, @lineup.flock(i)))
  }

  boats
}

fn Roster.moored_boats(self) -> List<SafetyBoat> {
  claim shows_moored(@db, @lineup, @reader(), result)

  ids = @db.boats.all().keys()
  prove identical(ids, lineup.boat_ids(@db))
  moored = ids.filter(id => not lineup.is_crewed(@db, id))
  prove moored == ids.filter(id => not has_full_crew(@db, id))
  boats = moored.map(id => @boat(id, []))
  prove boats.map(boat => boat.id) == moored
  boats
}

fn Roster.boat(self, id: Str, flock: [Int]) -> SafetyBoat {
  claim result.id == id and shows_boat(@db, @lineup, @reader(), result, flock)

  boat = @db.boats.get(id) else panic("its id came from this table")
  berths = Post.all.map(post => Berth { post, occupant: @occupant(id, post) })
  SafetyBoat { id, name: boat.name, berths, flock: @sailors(flock) }
}

fn Roster.occupant(self, boat_id: Str, post: Post) -> Occupant {
  claim shows_seat(@db, @lineup, @reader(), result, boat_id, post)

  if @db.holder(boat_id, post) is some(holder_id) { return :crew(@crew(holder_id)) }
  promise = seats.promise(@db, @now, @lineup, @viewer.id, boat_id, post)
  :vacancy(Vacancy {
    launches: @sailors(promise.launched),
    standby: promise.standby_id.map(id => account.name_of(@db, id)),
    seat_action: @seat_action(boat_id, post),
  })
}

fn Roster.crew(self, holder_id: Str) -> Crew {
  seat = @db.seats.get(holder_id) else panic("its holder came from this table")
  holding = seats.holding(@db, @now, @lineup, holder_id, seat)
  Crew {
    name: account.name_of(@db, holder_id),
    standby: holding.standby_id.map(id => account.name_of(@db, id)),
    returning: @sailors(holding.returning),
    holding,
    is_me: holder_id == @viewer.id,
    may_change: @may_change(holder_id),
  }
}

fn Roster.seat_action(self, boat_id: Str, post: Post) -> SeatAction {
  is_seated = @db.seats.has(@viewer.id)
  if not @may_change(@viewer.id) { return :nothing }
  if is_seated and not seats.may_move(@db, @viewer.id, boat_id) { return :nothing }
  match (post, @db.drivers.get(@viewer.id)) {
    (:driver, none) => :ask_to_drive
    (:driver, some(:asked)) => :await_approval
    else => if is_seated { :move } else { :take_seat }
  }
}

fn Roster.standbys(self) -> List<Standby> {
  claim shows_standbys(@db, result, standbys.in_order(@db))

  standbys.in_order(@db).map(((id, standby)) => Standby {
    id,
    name: account.name_of(@db, id),
    offer: standby.offer,
    may_drive: @db.drivers.get(id) == :approved,
    is_me: id == @viewer.id,
    may_change: @may_change(id),
  })
}

fn Roster.sailors(self, entries: [Int]) -> List<Sailor> {
  claim shows(@db, @lineup, result, entries)

  entries.map(number => @sailor(number))
}

fn Roster.sailor(self, number: Int) -> Sailor {
  claim result.entry.number == number and shows_sailor(@db, @lineup, result)

  saved = @db.entries.get(number) else panic("its number came from this table")
  entry = access.entry(@viewer, saved)
  Sailor {
    entry: Entry { number, dinghy: entry.dinghy },
    entered_at: entry.entered_at,
    family: account.name_of(@db, saved.owner),
    place: @lineup.place_of(number) else panic("its number came from the queue"),
    is_mine: saved.owner == @viewer.id,
    may_change: @may_change(saved.owner),
  }
}

// ## What it means for the harbor to be true

// Who would step in depends on who is asking, and when.
spec data Reader { id: Text, now: Moment }

spec fn Roster.reader(self) -> Reader { Reader { id: @viewer.id, now: @now } }

spec fn numbers(sailors: [Sailor]) -> List<Int> { sailors.map(sailor => sailor.entry.number) }

spec fn shows(db: State, truth: Lineup, sailors: [Sailor], wanted: [Int]) -> Bool {
  numbers(sailors) == wanted and every sailor in sailors { shows_sailor(db, truth, sailor) }
}

spec fn shows_sailor(db: State, truth: Lineup, sailor: Sailor) -> Bool {
  db.entries.row(sailor.entry.number) is some(saved)
    and saved.read(private_rows.read_as(saved.owner))?.dinghy == sailor.entry.dinghy
    and sailor.family == account.name_of(db, saved.owner)
    and truth.has_at(sailor.place, sailor.entry.number)
}

spec fn shows_standbys(db: State, shown: [Standby], list: [(Text, state.Standby)]) -> Bool {
  shown.size == list.size and every at, (id, saved) in list {
    shown[at].id == id
      and shown[at].name == account.name_of(db, id)
      and shown[at].offer == saved.offer
  }
}

spec fn shows_crewed(db: State, truth: Lineup, reader: Reader, boats: [SafetyBoat]) -> Bool {
  is_permutation(
    boats.map(boat => boat.id),
    lineup.boat_ids(db).filter(id => has_full_crew(db, id)),
  ) and every at, boat in boats { shows_boat(db, truth, reader, boat, truth.flock(at)) }
}

spec fn shows_moored(db: State, truth: Lineup, reader: Reader, boats: [SafetyBoat]) -> Bool {
  boats.map(boat => boat.id) == lineup.boat_ids(db).filter(id => not has_full_crew(db, id))
    and every boat in boats { shows_boat(db, truth, reader, boat, []) }
}

spec fn shows_boat(
  db: State,
  truth: Lineup,
  reader: Reader,
  boat: SafetyBoat,
  flock: [Int],
) -> Bool {
  db.boats.row(boat.id)?.name == boat.name
    and shows(db, truth, boat.flock, flock)
    and boat.berths.map(berth => berth.post) == Post.all
    and every berth in boat.berths {
      shows_seat(db, truth, reader, berth.occupant, boat.id, berth.post)
    }
}

// seats.stet proves that what `promise` and `holding` say is what would happen.
spec fn shows_seat(
  db: State,
  truth: Lineup,
  reader: Reader,
  shown: Occupant,
  boat_id: Str,
  post: Post,
) -> Bool {
  match shown {
    :vacancy(vacancy) => {
      promise = seats.promise(db, reader.now, truth, reader.id, boat_id, post)
      not db.is_filled(boat_id, post)
        and shows(db, truth, vacancy.launches, promise.launched)
        and vacancy.standby == promise.standby_id.map(id => account.name_of(db, id))
    }
    :crew(crew) => db.seats.row(crew.holding.holder_id) is some(seat)
      and seat.boat_id == boat_id
      and seat.post == post
      and crew.name == account.name_of(db, crew.holding.holder_id)
      and crew.holding == seats.holding(db, reader.now, truth, crew.holding.holder_id, seat)
      and crew.standby == crew.holding.standby_id.map(id => account.name_of(db, id))
      and shows(db, truth, crew.returning, crew.holding.returning)
  }
}
