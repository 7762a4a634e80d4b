import calls { Edit, Seen }
import server/access_test { Customer }
import server/request_search
import server/scenarios { TestClient, anonymous }
import server/two_worlds
import ./boats { BoatName }
import ./drivers
import ./entries
import ./main { play }
import ./people
import ./scenes {
  add_boat, as_candidate, as_listed, empty_seat, enter_all, entry_of, id_of, invited, joined,
  signed_in, stand_by, swap,
}
import ./seats
import ./standbys
import ./state { Dinghy }

// This fails if a member can see or change what's another's, or use what's only for organizers, or
// if a newcomer can use anything but their own account. It finds each export by itself.
test "each route keeps users apart" with scenarios {
  set_time_limit(5m)
  access_test.run(play, set_up_users, [
    :shared("/_calls/account/join"),
    :shared("/_calls/reset/*"),
    :shared("/_calls/harbor/get"),
    :shared_input("/_calls/seats/*", "boat_id"),  // The boats are the whole club's.
  ])
}

// The test above lets a `:shared` route send anything. This one plays a scene twice, changing only
// a secret, and fails if any route then sends an outsider something different.
test "only organizers can tell what a member's email address is" with scenarios {
  set_time_limit(5m)
  two_worlds.run(play, worlds => {
    (organizer, (bo, _)) = (signed_in("organizer"), invited("bo"))
    _ = worlds.secretly_either(
      owner: organizer,
      outsiders: [bo, anonymous()],
      () => organizer.post_call(Server.people.invite("Ann", "ann@example.com")),
      () => organizer.post_call(Server.people.invite("Ann", "amy@example.com")),
    )
  })
}

test "only members can tell who is entered" with scenarios {
  set_time_limit(5m)
  two_worlds.run(play, worlds => {
    ((ann, _), newcomer) = (invited("ann"), joined("bo"))
    puffin = add_boat(signed_in("organizer"), "Puffin")
    _ = worlds.secretly(
      owner: ann,
      outsiders: [newcomer, anonymous()],
      () => ann.post_call(Server.entries.enter(Dinghy { sailor: "Mia" })),
    )
    expect newcomer.send(Server.seats.move(puffin, :helper)) fails e and e.kind is :forbidden
    expect newcomer.send(Server.seats.take_seat(puffin, :helper)) fails e and e.kind is :forbidden
  })
}

test "only members can tell who stands by" with scenarios {
  set_time_limit(5m)
  two_worlds.run(play, worlds => {
    ((ann, _), newcomer) = (invited("ann"), joined("bo"))
    _ = worlds.secretly(
      owner: ann,
      outsiders: [newcomer, anonymous()],
      () => ann.post_call(Server.standbys.join(:help)),
    )
  })
}

// This fails if any request that it makes up breaks a rule, panics or gets a 500.
test "no request breaks a rule" (seed: request_search.Seed) with scenarios {
  set_time_limit(5m)
  request_search.run(play, seed, set_up_search)
}

// What a newcomer may use comes after `except`, so that a route that's added later is refused too.
const only_for_members = """
  /_calls/* except /_calls/account/* /_calls/reset/* /_calls/session /_calls/sign_out
  """

// This is called for each of two members, on one server.
fn set_up_users(name: Str) -> Customer {
  ((member, _), organizer) = (invited(name), signed_in("organizer"))
  (newcomer, signed_out) = (joined("new-{name}"), joined("old-{name}"))
  expect signed_out.post("/_calls/sign_out", "").status() == 204
  ((leaver, leaver_id), (spare, _)) = (invited("left-{name}"), invited("spare-{name}"))
  use_entries(member, name)
  use_seats(organizer, member, name)
  enter_all(leaver, ["Cousin {name}"])
  swap(organizer, member, spare)
  swap(organizer, spare, member)
  use_standbys(organizer, spare)
  Customer {
    people: [member, spare],
    staff: [copy organizer],
    staff_only: [
      "/_calls/people/*", "/_calls/boats/*", "/_calls/regatta/*", "/_calls/sample/*",
      "/_calls/swaps/*",
      "/_calls/entries/enter_for", "/_calls/seats/assign", "/_calls/drivers/approve",
      "/_calls/drivers/decline", "/_calls/drivers/revoke", "/_calls/standbys/join_for",
    ],
    refused: [(signed_out, "/_calls/account/me"), (newcomer, only_for_members)],
    leavers: [(leaver, organizer.new_call(Server.people.remove(as_listed(organizer, leaver_id))))],
  }
}

// The test can't tell from the shared harbor which entries are a member's own, so this shows it.
fn use_entries(member: TestClient, name: Str) {
  enter_all(member, ["Young {name}", "Little {name}"])
  entry = entry_of(member, "Young {name}")
  _ = member.send(Server.entries.update(entry.number, Edit.of(entry.dinghy, entry.dinghy)))
  member.send(Server.entries.withdraw(Seen.of(entry_of(member, "Little {name}"))))
}

fn use_standbys(organizer: TestClient, member: TestClient) {
  id = id_of(member)
  stand_by(member, :help)
  _ = member.send(Server.standbys.change_offer(id, :help))
  member.send(Server.standbys.stand_down(id))
  _ = organizer.send(Server.standbys.join_for(id, :help))
}

// It ends in a helper's seat, since a standby would step in beside a driver, and leave the list.
fn use_seats(organizer: TestClient, member: TestClient, name: Str) {
  (first, second) = (add_boat(organizer, "{name} 1"), add_boat(organizer, "{name} 2"))
  member.send(Server.seats.take_seat(first, :helper))
  member.send(Server.seats.move(second, :helper))
  empty_seat(member, "{name} 2", :helper)
  member.send(Server.drivers.ask())
  organizer.send(Server.drivers.decline(id_of(member)))
  organizer.send(Server.drivers.approve(as_candidate(organizer, id_of(member))))
  organizer.send(Server.seats.assign(first, :helper, id_of(member)))
}

// The search seldom gets these routes to save a change unless it has seen them do so. They only
// work once, so the test of access does better without them.
fn set_up_search(name: Str) -> Customer {
  customer = set_up_users(name)
  (organizer, (_, id)) = (signed_in("organizer"), invited("brief-{name}"))
  (was, now) = (BoatName("{name} 3"), BoatName("{name} 4"))
  boat_id = add_boat(organizer, was)
  _ = organizer.send(Server.boats.rename(boat_id, Edit.of(was, now)))
  organizer.send(Server.drivers.approve(as_candidate(organizer, id)))
  organizer.send(Server.seats.assign(boat_id, :driver, id))
  organizer.send(Server.drivers.revoke(as_listed(organizer, id)))
  organizer.send(Server.people.remove(as_listed(organizer, id)))
  customer
}
