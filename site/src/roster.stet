// Ways to read the harbor that the server sends.
import ../../share/club { Post }
import ../../src/harbor { Crew, Harbor, SafetyBoat, Sailor, Standby }

pub fn afloat(harbor: Harbor) -> List<Sailor> { harbor.crewed.flat_map(boat => boat.flock) }

pub fn everyone(harbor: Harbor) -> List<Sailor> { afloat(harbor) + harbor.beach }
pub fn free_places(harbor: Harbor) -> Int { harbor.places - afloat(harbor).size }

pub fn empty_posts(boat: SafetyBoat) -> List<Post> {
  boat.berths.filter(berth => berth.occupant is :vacancy(_)).map(berth => berth.post)
}

// The viewer's own seat, and the boat that it's in.
pub fn my_seat(harbor: Harbor) -> (SafetyBoat, Crew)? {
  for boat in harbor.crewed + harbor.moored {
    for berth in boat.berths {
      if berth.occupant is :crew(crew) and crew.is_me { return (boat, crew) }
    }
  }

  none
}

pub fn my_standby(harbor: Harbor) -> read Standby? { harbor.standbys.first_where(it => it.is_me) }

pub fn may_stand_by(harbor: Harbor) -> Bool {
  harbor.may_sign_up and my_seat(harbor) is none and my_standby(harbor) is none
}
