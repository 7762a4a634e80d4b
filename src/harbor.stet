// The whole roster, as one member sees it.
import server/backend { Now, User }
import ../share/club { Post }
import ../share/places { Place }
import ./access { Member }
import ./account
import ./entries { Entry }
import ./lineup { Lineup }
import ./seats { Holding }
import ./state { Cover, Details, State }

// `family` is the name of the member whose entry it is.
pub data Sailor {
  entry: Entry,
  entered_at: Moment,
  family: Text,
  place: Place,
  is_mine: Bool,
  may_change: Bool,
}

// What the viewer can do about an empty seat.
pub type Offer = take_seat | move | ask_to_drive | await_approval | nothing

pub data Crew {
  name: Text,
  holding: Holding,
  returning: List<Sailor>,
  is_me: Bool,
  may_change: Bool,
}

// `launches` is who would get afloat if someone took the seat.
pub data Vacancy { launches: List<Sailor>, offer: Offer }

pub type Occupant = crew(Crew) | vacancy(Vacancy)
pub data Berth { key post: Post, occupant: Occupant }
pub data SafetyBoat { key id: Text, name: Text, berths: List<Berth>, flock: List<Sailor> }

pub data Harbor {
  regatta: Details,
  cover: Cover,
  is_over: Bool,
  is_organizer: Bool,
  may_sign_up: Bool,
  places: Int,
  crewed: List<SafetyBoat>,
  moored: List<SafetyBoat>,
  beach: List<Sailor>,
  next_to_launch: List<Sailor>,
}

export query get(user: User, db: State, now: Now) -> Harbor {
  viewer = access.viewer(user)
  roster = Roster { db, viewer, now, lineup: Lineup.of(db) }
  Harbor {
    regatta: db.regatta.details,
    cover: db.regatta.cover,
    is_over: db.regatta.is_over(now),
    is_organizer: viewer.is_organizer,
    may_sign_up: roster.may_change(viewer.id),
    places: roster.lineup.places(),
    crewed: roster.crewed_boats(),
    moored: roster.moored_boats(),
    beach: roster.sailors(roster.lineup.beach()),
    next_to_launch: roster.sailors(roster.lineup.next_to_launch()),
  }
}

// What each part of the harbor is worked out from.
type Roster { db: read State, viewer: read Member, now: Moment, lineup: Lineup }

fn Roster.may_change(self, owner_id: Str) -> Bool {
  access.sign_up_refusal(@db, @viewer, @now, owner_id) is none
}

fn Roster.crewed_boats(self) -> List<SafetyBoat> {
  var boats = List<SafetyBoat>()
  for i, id in lineup.crewed_boat_ids(@db) { boats.push(@boat(id, @lineup.flock(i))) }
  boats
}

fn Roster.moored_boats(self) -> List<SafetyBoat> {
  @db.boats.all().keys().filter(id => not lineup.is_crewed(@db, id)).map(id => @boat(id, []))
}

fn Roster.boat(self, id: Str, flock: [Int]) -> SafetyBoat {
  boat = @db.boats.get(id) else panic("its id came from this table")
  berths = Post.all.map(post => Berth { post, occupant: @occupant(id, post) })
  SafetyBoat { id, name: boat.name, berths, flock: @sailors(flock) }
}

fn Roster.occupant(self, boat_id: Str, post: Post) -> Occupant {
  if @db.holder(boat_id, post) is some(holder_id) { return :crew(@crew(holder_id)) }
  launches = @sailors(seats.launched_by(@db, @lineup, boat_id, post))
  :vacancy(Vacancy { launches, offer: @offer(boat_id, post) })
}

fn Roster.crew(self, holder_id: Str) -> Crew {
  seat = @db.seats.get(holder_id) else panic("its holder came from this table")
  holding = seats.holding(@db, @lineup, holder_id, seat)
  Crew {
    name: account.name_of(@db, holder_id),
    returning: @sailors(holding.returning),
    holding,
    is_me: holder_id == @viewer.id,
    may_change: @may_change(holder_id),
  }
}

fn Roster.offer(self, boat_id: Str, post: Post) -> Offer {
  is_seated = @db.seats.has(@viewer.id)
  if not @may_change(@viewer.id) { return :nothing }
  if is_seated and not seats.may_move(@db, @viewer.id, boat_id) { return :nothing }
  match (post, @db.drivers.get(@viewer.id)) {
    (:driver, none) => :ask_to_drive
    (:driver, some(:asked)) => :await_approval
    else => if is_seated { :move } else { :take_seat }
  }
}

fn Roster.sailors(self, numbers: [Int]) -> List<Sailor> { numbers.map(number => @sailor(number)) }

fn Roster.sailor(self, number: Int) -> Sailor {
  saved = @db.entries.get(number) else panic("its number came from this table")
  entry = access.entry(@viewer, saved)
  Sailor {
    entry: Entry { number, dinghy: entry.dinghy },
    entered_at: entry.entered_at,
    family: account.name_of(@db, saved.owner),
    place: @lineup.place_of(number) else panic("its number came from the queue"),
    is_mine: saved.owner == @viewer.id,
    may_change: @may_change(saved.owner),
  }
}
