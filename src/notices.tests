import calls { Seen }
import test_tabs { css }
import server/scenarios {
  Behavior, Checkpoint, PeerResponse, TestClient, checkpoint, day, kill, move_clock, set_peer,
  set_peer_behavior, start, wait,
}
import ./anns_club { two_crews }
import ./drivers
import ./entries
import ./main { play }
import ./people
import ./regatta
import ./scenes {
  as_candidate, as_listed, boat, crewed_boat, dinghy_of, empty_seat, enter_all, id_of, invited,
  joined, mailed, signed_in, told,
}
import ./state { SailorName }

with scenarios, test_tabs

test "a parent is told once when their children are beached, and again when they're launched" {
  play(() => {
    ((_, bo), (cy, _)) = (crewed_boat("Puffin", "ann", "bo"), invited("cy"))
    var since = checkpoint()
    enter_all(cy, ["Mia", "Tom"])
    empty_seat(bo, "Puffin", :helper)
    wait(20s)
    expect told("cy", since) == [
      "Mia is 1st on the beach, waiting for a racing place.",
      "Tom is 2nd on the beach, waiting for a racing place.",
      "You have no seat in a safety boat.",
    ]
    expect told("ann", since) is none and told("bo", since) is none

    since = checkpoint()
    puffin = copy boat(cy, "Puffin").id
    cy.send(Server.seats.take_seat(puffin, :helper))
    wait(20s)
    expect told("cy", since)
      == ["Mia has a racing place.", "Tom has a racing place.", "You're Puffin's helper."]
  })
}

test "a member is told when the organizer empties their seat, even across a crash" {
  play(() => {
    _ = crewed_boat("Puffin", "ann", "bo")
    set_peer("smtp", :down)
    empty_seat(signed_in("organizer"), "Puffin", :helper)
    wait(5s)
    kill()
    set_peer("smtp", :ok)
    since = checkpoint()
    start([])
    wait(2m)
    expect told("bo", since)
      == ["You have no dinghy entered.", "You have no seat in a safety boat."]
  })
}

test "someone who has been removed hears nothing more" {
  play(() => {
    (ann, bo) = crewed_boat("Puffin", "ann", "bo")
    enter_all(ann, ["Mia"])
    enter_all(bo, ["Tom"])
    since = checkpoint()
    organizer = signed_in("organizer")
    organizer.send(Server.people.remove(as_listed(organizer, id_of(ann))))
    wait(20s)
    expect told("bo", since) is not none and told("ann", since) is none
  })
}

test "the organizer sees how many are waiting on her, and each hears her answer" {
  play(() => {
    ((ann, _), _) = (invited("ann"), joined("bo"))
    ann.send(Server.drivers.ask())
    (office, since) = (signed_in("organizer").open_tab("/people"), checkpoint())
    expect office.texts(css("nav .badge")) == ["2"]
    office.click("Approve ann")
    office.click("Let bo in")
    wait(20s)
    expect office.count(css("nav .badge")) == 0
    expect told("ann", since) == ["You can now take a driver's seat."]
    expect told("bo", since)
      == ["The organizer has let you in, so you can enter a dinghy or crew a safety boat."]
  })
}

test "a mail that the relay holds up isn't overtaken by a newer one" {
  play(() => {
    ((_, bo), (cy, _)) = (crewed_boat("Puffin", "ann", "bo"), invited("cy"))
    empty_seat(bo, "Puffin", :helper)
    enter_all(cy, ["Mia"])
    (puffin, since) = (copy boat(bo, "Puffin").id, checkpoint())
    set_peer("smtp", :slow(4s))
    bo.send(Server.seats.take_seat(puffin, :helper))
    wait(1s)
    set_peer("smtp", :ok)
    empty_seat(bo, "Puffin", :helper)
    wait(1m)

    [held_up, newer] = since.outgoing_calls("MAIL cy@example.com") else panic("there are two")
    expect held_up.contains("Mia has a racing place.") and newer.contains("Mia is 1st on the beach")
    expect newer.at - held_up.at >= 4s.ms()
  })
}

// ## Whatever the relay does

// `delay` is how long a mail takes to arrive.
table Relay | response: PeerResponse | delay: Duration {
  quick     | :ok                    | 0s
  slow      | :slow(4s)              | 4s
  very_slow | :slow(20s)             | 20s
  down      | :down                  | 0s
}

data Arrival { at: Int, news: Text }

// Launches Mia and beaches her by turns, a second apart, with the relay in each of these states.
// Returns her parent's mail, in the order that it arrived.
fn launch_and_beach(relays: [Relay]) -> List<Arrival> {
  ((_, bo), (cy, _)) = (crewed_boat("Puffin", "ann", "bo"), invited("cy"))
  empty_seat(bo, "Puffin", :helper)
  enter_all(cy, ["Mia"])
  puffin = copy boat(bo, "Puffin").id
  var inbox = List<Arrival>()
  for turn, relay in relays {
    // A relay that goes down loses what it hasn't yet confirmed.
    if relay is :down { inbox.retain(mail => mail.at <= scenarios.now()) }
    inbox += arrivals(relay, () => {
      if turn % 2 == 0 {
        bo.send(Server.seats.take_seat(puffin, :helper))
      } else {
        empty_seat(bo, "Puffin", :helper)
      }

      wait(1s)
    })
  }

  inbox += arrivals(:quick, () => wait(20m))
  inbox.sorted_by(mail => mail.at)
}

fn arrivals(relay: Relay, steps: fn()) -> List<Arrival> {
  since = checkpoint()
  set_peer("smtp", relay.response, optional: true)
  steps()
  since.outgoing_calls("MAIL cy@example.com")
    .map(mail => Arrival { at: mail.at + relay.delay.ms(), news: mail.body.lines()[0] })
}

type Turns = List<Relay> where 1 <= it.size <= 8

test "the last mail to arrive says where a child is" (relays: Turns) {
  play(() => {
    truth = if relays.size % 2 == 1 {
      "Mia has a racing place."
    } else {
      "Mia is 1st on the beach, waiting for a racing place."
    }

    expect launch_and_beach(relays).last()?.news == truth
  })
}

test "the changes during an outage make one mail" {
  play(() => {
    inbox = launch_and_beach(List.filled(21, Relay.down))
    expect inbox.map(mail => mail.news) == ["Mia has a racing place."]
  })
}

type Topics = List<Topic> where it.size <= 8

test "after an outage, each member gets one mail on each topic that has news" (topics: Topics) {
  play(() => {
    (organizer, ids) = (signed_in("organizer"), [id_of(joined("ann")), id_of(joined("bo"))])
    since = checkpoint()
    set_peer("smtp", :down)
    for id in ids {
      organizer.send(Server.people.let_in(id))
      for i, topic in topics { make_news(organizer, id, topic, "Sailor {i}") }
    }

    wait(1m)
    set_peer("smtp", :ok)
    wait(20m)
    subjects = Topic.all.filter(it => it is :let_in or topics.has(it)).map(it => Text(it.subject))
    for name in ["ann", "bo"] {
      mails = since.outgoing_calls("MAIL {name}@example.com")
      expect mails.map(mail => mail.header("subject")).sorted() == subjects.sorted()
    }
  })
}

fn make_news(organizer: TestClient, id: Str, topic: Topic, sailor: Str) {
  match topic {
    :sign_ups => _ = organizer.send(Server.entries.enter_for(dinghy_of(sailor), id))
    :approved => {
      organizer.send(Server.drivers.revoke(as_listed(organizer, id)))
      signed_in(as_listed(organizer, id).value.name).send(Server.drivers.ask())
      organizer.send(Server.drivers.approve(as_candidate(organizer, id)))
    }
    :let_in => {}  // That can only happen once.
  }
}

// ## When a mail ends

fn answer(name: Str, response: PeerResponse) {
  set_peer_behavior("smtp", Behavior { response, path: "{name}@example.com" }, optional: true)
}

fn tries(name: Str, since: Checkpoint) -> Int {
  since.outgoing_calls("RCPT {name}@example.com").size
}

// Within an hour Ann has one mail, which says that Gull's children have gone back.
fn expect_ann_to_hear(since: Checkpoint) {
  wait(1h)
  expect told("ann", since) is some(lines)
    and lines[2..4] == [
      "Zoe is 1st on the beach, waiting for a racing place.",
      "Sam is 2nd on the beach, waiting for a racing place.",
    ]
}

test "a mail to a full mailbox holds up no other, and goes after a restart" {
  play(() => {
    (club, since) = (two_crews(racing_on: "2027-03-06"), checkpoint())
    answer("ann", :status(552))
    empty_seat(club.ed, "Gull", :helper)
    empty_seat(club.organizer, "Gull", :driver)
    wait(20s)
    expect told("di", since) is not none and told("ann", since) is none and tries("ann", since) > 0

    start([])
    answer("ann", :ok)
    expect_ann_to_hear(since)
  })
}

test "a mail goes after the relay has been down for 80 hours" {
  play(() => {
    (club, since) = (two_crews(racing_on: "2027-03-06"), checkpoint())
    set_peer("smtp", :down)
    empty_seat(club.ed, "Gull", :helper)
    wait(80h)
    set_peer("smtp", :ok)
    expect_ann_to_hear(since)
  })
}

test "an address that's refused for good is tried until the regatta is over" {
  play(() => {
    club = two_crews(racing_on: "2027-03-06")
    answer("ann", :status(550))
    empty_seat(club.ed, "Gull", :helper)
    wait(day * 6)
    var since = checkpoint()
    wait(1h)
    expect tries("ann", since) > 0

    // It's now past noon UTC on March 7.
    wait(2h)
    since = checkpoint()
    wait(day)
    expect tries("ann", since) == 0
  })
}

test "with no day, an address that's refused is still tried ten days later" {
  play(() => {
    (club, since) = (two_crews(), checkpoint())
    answer("ann", :status(550))
    empty_seat(club.ed, "Gull", :helper)
    wait(day * 10)
    answer("ann", :ok)
    expect_ann_to_hear(since)
  })
}

type ReplyCode = Int where 400 <= it <= 599
type Trouble = down | stalls | hangs_up | refuses_all(ReplyCode) | refuses_ann(ReplyCode)

// Four of these end before the regatta does.
type Hours = Int where 0 <= it <= 30
data Spell { trouble: Trouble, hours: Hours, has_restart: Bool }
type Spells = List<Spell> where 1 <= it.size <= 4

fn start_trouble(trouble: Trouble) {
  response: PeerResponse = match trouble {
    :down => :down
    :stalls => :stall
    :hangs_up => :drop
    :refuses_all(code) => :status(code)
    :refuses_ann(_) => :ok
  }

  set_peer("smtp", response, optional: true)
  if trouble is :refuses_ann(code) { answer("ann", :status(code)) }
}

test "whatever the relay does, a parent hears within an hour of its working" (spells: Spells) {
  set_time_limit(2m)
  play(() => {
    club = two_crews(racing_on: "2027-03-06")
    for i, spell in spells {
      start_trouble(spell.trouble)
      if i == 0 { empty_seat(club.ed, "Gull", :helper) }
      wait(2m)
      move_clock(1h * spell.hours)
      wait(2m)
      if spell.has_restart {
        kill()
        start([])
      }
    }

    // A relay that stalls or hangs up has had a copy, but didn't accept it.
    since = checkpoint()
    set_peer("smtp", :ok)
    expect_ann_to_hear(since)
  })
}

test "however other addresses are refused, a member's mail goes at once" (code: ReplyCode) {
  set_time_limit(2m)
  play(() => {
    (organizer, (_, bo_id)) = (signed_in("organizer"), invited("bo"))
    for i in 0..12 {
      (_, id) = invited("gone{i}")
      answer("gone{i}", :status(code))
      make_news(organizer, id, :sign_ups, "Mia")
    }

    for i in 0..4 {
      since = checkpoint()
      make_news(organizer, bo_id, :sign_ups, "Sailor {i}")
      wait(5s)
      expect told("bo", since) is not none
      wait(100s)
    }
  })
}

test "a finished regatta's mail isn't sent for the next one" {
  play(() => {
    club = two_crews(racing_on: "2027-03-06")
    answer("ann", :status(550))
    empty_seat(club.ed, "Gull", :helper)
    wait(1h)

    // The regatta ends, and she starts the next, between two tries.
    seen = Seen.of(club.organizer.send(Server.regatta.setup()).sign_ups)
    move_clock(day * 7)
    club.organizer.send(Server.regatta.start_next(seen))
    since = checkpoint()
    answer("ann", :ok)
    wait(1h)
    expect since.outgoing_calls("").is_empty()
  })
}

test "a welcome is given up once it's refused, or after three days" {
  (trouble, outage, is_sent) = each(
    (Trouble.refuses_ann(550), 1m, false),
    (Trouble.down, 70h, true),
    (Trouble.down, 80h, false),
  )
  play(() => {
    (organizer, id, since) = (signed_in("organizer"), id_of(joined("ann")), checkpoint())
    start_trouble(trouble)
    organizer.send(Server.people.let_in(id))
    wait(outage)
    set_peer("smtp", :ok)
    wait(1h)
    expect (told("ann", since) is not none) == is_sent
  })
}

test "an approval that's taken away while its mail waits isn't mailed" {
  play(() => {
    club = two_crews(racing_on: "2027-03-06")
    (organizer, flo_id, since) = (club.organizer, id_of(club.flo), checkpoint())
    club.flo.send(Server.drivers.ask())
    set_peer("smtp", :down)
    organizer.send(Server.drivers.approve(as_candidate(organizer, flo_id)))
    wait(5s)
    organizer.send(Server.drivers.revoke(as_listed(organizer, flo_id)))
    set_peer("smtp", :ok)
    wait(1h)
    expect mailed(since).is_empty()
  })
}

test "no sailor's name makes a mail that can't be sent" (sailor: SailorName) {
  play(() => {
    ((_, id), since) = (invited("ann"), checkpoint())
    make_news(signed_in("organizer"), id, :sign_ups, sailor)
    wait(20s)
    expect since.outgoing_calls("MAIL ann@example.com").size == 1
  })
}
