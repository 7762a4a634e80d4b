// The server is compared with a model that follows the brief word for word. It keeps a pile of
// confirmed entries and a queue, and moves entries between them, which the server never does.
import calls { Edit, Seen }
import random
import server/scenarios { TestClient, kill, start }
import ../share/club { Post }
import ./account { signed_in }
import ./boats { add_boat }
import ./drivers
import ./entries { dinghy_of }
import ./harbor { afloat, beach, crew, entry_of, names, vacancy }
import ./main { play }
import ./people { as_listed, id_of, invited }
import ./regatta { Cover }
import ./seats { empty_seat }

const boat_names: [Str] = ["Puffin", "Tern", "Skua"]

// People are numbered, and the organizer is 0.
const people_count = 7

data Model {
  cover: Int = 6,
  approved: Set<Int> = Set(),
  seats: Map<(Int, Post), Int> = Map(),
  owners: Map<Text, Int> = Map(),
  confirmed: List<Text> = [],
  queue: List<Text> = [],
}

fn Model.settle(edit self) {
  var places = 0
  for boat in 0..boat_names.size {
    if @seats.has((boat, :driver)) and @seats.has((boat, :helper)) { places += @cover }
  }

  while @confirmed.size > places { @queue.insert(0, @confirmed.remove(@confirmed.size - 1)) }
  while @confirmed.size < places and not @queue.is_empty() { @confirmed.push(@queue.remove(0)) }
}

// Tries filling a seat, to see who gets afloat.
fn Model.launched_by(self, boat: Int, post: Post) -> List<Text> {
  var trial = copy self
  trial.seats[(boat, post)] = people_count
  trial.settle()
  trial.confirmed.filter(sailor => not @confirmed.has(sailor))
}

// The model, and the real server beside it.
data Club { model: Model, people: List<TestClient>, ids: List<Text>, boat_ids: List<Text> }

fn Club.enter(edit self, person: Int, sailor: Str) {
  _ = @people[person].send(Server.entries.enter(dinghy_of(sailor)))
  @model.owners[sailor] = person
  @model.queue.push(sailor)
}

fn Club.withdraw(edit self, person: Int, sailor: Str) {
  is_allowed = person == 0 or @model.owners.get(sailor) == person
  call = Server.entries.withdraw(Seen.of(entry_of(@people[person], sailor)))
  expect was_allowed(@people[person].post_call(call).status()) == is_allowed
  if not is_allowed { return }
  @model.confirmed.retain(other => other != sailor)
  @model.queue.retain(other => other != sailor)
}

fn Club.take_seat(edit self, person: Int, boat: Int, post: Post) {
  is_allowed = not @model.seats.has((boat, post))
    and not @model.seats.values().has(person)
    and (post is :helper or @model.approved.has(person))
  if not @model.seats.has((boat, post)) {
    expect (vacancy(@people[person], boat_names[boat], post).offer is :take_seat) == is_allowed
  }

  call = Server.seats.take_seat(@boat_ids[boat], post)
  expect was_allowed(@people[person].post_call(call).status()) == is_allowed
  if is_allowed { @model.seats[(boat, post)] = person }
}

fn Club.give_up(edit self, person: Int, boat: Int, post: Post) {
  holder = copy (@model.seats.get((boat, post)) else return)
  is_allowed = person == 0 or person == holder
  shown = crew(@people[person], boat_names[boat], post)
  expect shown.may_change == is_allowed
  call = Server.seats.give_up(Seen.of(shown.holding))
  expect was_allowed(@people[person].post_call(call).status()) == is_allowed
  if not is_allowed { return }

  were_confirmed = copy @model.confirmed
  _ = @model.seats.swap_remove((boat, post))
  @model.settle()
  expect names(shown.returning) == were_confirmed[@model.confirmed.size..]
}

fn Club.switch_approval(edit self, person: Int) {
  if @model.approved.has(person) {
    @people[0].send(Server.drivers.revoke(as_listed(@people[0], @ids[person])))
    _ = @model.approved.swap_remove(person)
    @model.seats.retain((seat, holder) => holder != person or seat.1 is :helper)
  } else {
    @people[0].send(Server.drivers.approve(@ids[person]))
    @model.approved.add(person)
  }
}

fn Club.set_cover(edit self, cover: Int) {
  _ = @people[0].send(Server.regatta.set_cover(Edit.of(Cover(@model.cover), Cover(cover))))
  @model.cover = cover
}

// A 500 would mean that a mutation had left it to the store's rules to refuse.
fn was_allowed(status: Int) -> Bool {
  expect status < 500
  status < 300
}

fn Club.compare(self) {
  shown = @people[1].send(Server.harbor.get())
  expect shown.crewed.flat_map(boat => names(boat.flock)) == @model.confirmed
  expect names(shown.beach) == @model.queue
  for boat in shown.crewed + shown.moored {
    index = @boat_ids.find(boat.id) else panic("no such boat")
    for berth in boat.berths {
      holder = @model.seats.get((index, berth.post))
      match berth.occupant {
        :crew(it) => expect holder == @ids.find(it.holding.holder_id)
        :vacancy(it) =>
          expect holder is none and names(it.launches) == @model.launched_by(index, berth.post)
      }
    }
  }
}

fn new_club() -> Club {
  organizer = signed_in("organizer")
  everyone = [copy organizer] + List.filled_by(people_count - 1, i => invited("member{i}").0)
  Club {
    model: Model {},
    ids: everyone.map(id_of),
    people: everyone,
    boat_ids: boat_names.map(name => add_boat(organizer, name)),
  }
}

test "the server agrees with the model through a long run of sign-ups" with scenarios {
  set_time_limit(3m)
  seed = each(0..4)
  play(() => {
    var club = new_club(), dice = random.new(seed), most_confirmed = 0
    club.set_cover(2)
    for person in 0..6 { club.switch_approval(person) }
    for step in 0..200 {
      (person, boat, post) = (dice.below(people_count), dice.below(3), Post.all[dice.below(2)])
      entered = club.model.confirmed + club.model.queue
      match dice.below(20) {
        0..=3 => club.enter(person, "Sailor {step}")
        4..=6 if not entered.is_empty() => club.withdraw(person, entered[dice.below(entered.size)])
        7..=9 => club.give_up(person, boat, post)
        10 => club.switch_approval(person)
        11 => club.set_cover(dice.below(4) + 1)
        else => club.take_seat(person, boat, post)
      }

      if step == 100 {
        kill()
        start([])
      }

      club.model.settle()
      club.compare()
      most_confirmed = max(most_confirmed, club.model.confirmed.size)
    }

    expect most_confirmed > 4  // At some point, then, more than one boat had a flock.
  })
}
