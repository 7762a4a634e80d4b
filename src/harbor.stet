// The whole roster, as one member sees it.
import server/backend { Now, User }
import ./access { Member }
import ./account
import ./entries { Entry }
import ./lineup { Lineup, Place }
import ./state { Cover, Details, State }

// `family` is the name of the member whose entry it is.
pub data Sailor {
  entry: Entry,
  entered_at: Moment,
  family: Text,
  place: Place,
  is_mine: Bool,
  may_change: Bool,
}

pub data SafetyBoat { key id: Text, name: Text, flock: List<Sailor> }

pub data Harbor {
  regatta: Details,
  cover: Cover,
  is_over: Bool,
  is_organizer: Bool,
  may_sign_up: Bool,
  places: Int,
  crewed: List<SafetyBoat>,
  moored: List<SafetyBoat>,
  beach: List<Sailor>,
}

export query get(user: User, db: State, now: Now) -> Harbor {
  viewer = access.viewer(user)
  roster = Roster { db, viewer, now, lineup: Lineup.of(db) }
  Harbor {
    regatta: db.regatta.details,
    cover: db.regatta.cover,
    is_over: db.regatta.is_over(now),
    is_organizer: viewer.is_organizer,
    may_sign_up: roster.may_change(viewer.id),
    places: roster.lineup.places(),
    crewed: roster.crewed_boats(),
    moored: roster.moored_boats(),
    beach: roster.sailors(roster.lineup.beach()),
  }
}

// What each part of the harbor is worked out from.
type Roster { db: read State, viewer: read Member, now: Moment, lineup: Lineup }

fn Roster.may_change(self, owner_id: Str) -> Bool {
  access.sign_up_refusal(@db, @viewer, @now, owner_id) is none
}

fn Roster.crewed_boats(self) -> List<SafetyBoat> {
  var boats = List<SafetyBoat>()
  for i, id in lineup.crewed_boat_ids(@db) { boats.push(@boat(id, @lineup.flock(i))) }
  boats
}

fn Roster.moored_boats(self) -> List<SafetyBoat> {
  @db.boats.all().keys().filter(id => not lineup.is_crewed(@db, id)).map(id => @boat(id, []))
}

fn Roster.boat(self, id: Str, flock: [Int]) -> SafetyBoat {
  boat = @db.boats.get(id) else panic("its id came from this table")
  SafetyBoat { id, name: boat.name, flock: @sailors(flock) }
}

fn Roster.sailors(self, numbers: [Int]) -> List<Sailor> { numbers.map(number => @sailor(number)) }

fn Roster.sailor(self, number: Int) -> Sailor {
  saved = @db.entries.get(number) else panic("its number came from this table")
  entry = access.entry(@viewer, saved)
  Sailor {
    entry: Entry { number, dinghy: entry.dinghy },
    entered_at: entry.entered_at,
    family: account.name_of(@db, saved.owner),
    place: @lineup.place_of(number),
    is_mine: saved.owner == @viewer.id,
    may_change: @may_change(saved.owner),
  }
}
