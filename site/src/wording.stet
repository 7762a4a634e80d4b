// Phrases that several screens use.
import locale
import ../../src/harbor { Harbor, SafetyBoat, Sailor }
import ./roster { empty_posts, free_places }

pub fn children(count: Int) -> Text { count.with_noun("child", "children") }

pub fn first_names(sailors: [Sailor]) -> Text {
  locale.list(sailors.map(sailor => Text(sailor.entry.dinghy.sailor)))
}

pub fn whose(sailor: Sailor) -> Text {
  if sailor.is_mine { "yours" } else { "{sailor.family}'s" }
}

// As in "Ann's Zoe and Sam".
pub fn by_family(sailors: [Sailor]) -> Text {
  var families = Map<Text, List<Sailor>>()
  for sailor in sailors {
    families.get_or_insert(if sailor.is_mine { "your" } else { whose(sailor) }, []).push(sailor)
  }

  locale.list(families.map((owner, theirs) => "{owner} {first_names(theirs)}"))
}

pub fn crew_needed(boat: SafetyBoat) -> Text {
  locale.list(empty_posts(boat).map(post => "a {post.noun}"))
}

// Says what the regatta needs most.
pub fn headline(harbor: Harbor) -> Text {
  if harbor.is_over {
    return "This regatta is over. Thank you to everyone who crewed!"
  }

  if harbor.beach.is_empty() { return room_left(harbor) }

  waiting = "{harbor.beach.size.with_noun("child is", "children are")} waiting on the beach."
  nearest = harbor.moored.min_by(boat => empty_posts(boat).size)
    else return "{waiting} It will take another safety boat to launch them."
  needed = volunteers_needed(nearest)
  "{waiting} With {needed} for {nearest.name}, {harbor.next_to_launch.size} would get afloat."
}

// One volunteer is enough in a seat that names a standby to step in beside them.
fn volunteers_needed(boat: SafetyBoat) -> Text {
  enough = boat.berths.filter(it => it.occupant is :vacancy(seat) and seat.standby is not none)
  if enough.is_empty() { return crew_needed(boat) }
  enough.map(berth => "a {berth.post.noun}").join(" or ")
}

fn room_left(harbor: Harbor) -> Text {
  free = free_places(harbor)
  if harbor.places == 0 {
    return "Each crewed safety boat opens {places(harbor.cover)}."
  }

  if free == 0 {
    return "Everyone is afloat. The next entry will need another crew."
  }

  "Nobody is waiting, and there's room for {free} more."
}

pub fn places(count: Int) -> Text { count.with_noun("racing place", "racing places") }

pub fn replaced_by(standby: Str) -> Text {
  "{standby} will step in, so nobody will lose a racing place."
}
