// Ways to read the harbor that the server sends.
import ../../share/club { Post }
import ../../src/harbor { Harbor, SafetyBoat, Sailor }

pub fn afloat(harbor: Harbor) -> List<Sailor> { harbor.crewed.flat_map(boat => boat.flock) }

pub fn everyone(harbor: Harbor) -> List<Sailor> { afloat(harbor) + harbor.beach }
pub fn free_places(harbor: Harbor) -> Int { harbor.places - afloat(harbor).size }

pub fn empty_posts(boat: SafetyBoat) -> List<Post> {
  boat.berths.filter(berth => berth.occupant is :vacancy(_)).map(berth => berth.post)
}
