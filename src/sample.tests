import calls { Edit, Seen }
import locale
import messages
import test_tabs { css }
import server/scenarios { TestClient, checkpoint, set_peer, wait }
import ./boats
import ./drivers
import ./entries
import ./harbor
import ./main { play }
import ./regatta { Cover }
import ./scenes {
  afloat, as_candidate, beach, boat, crew, crewed_boat, dinghy_of, enter_all, entry_of, in_boat,
  invited, keep_sign_ups_for, remove_sample, sample_club, set_cover, shown_on_beach, signed_in,
  take_seat, told,
}

with scenarios, test_tabs

test "the sample has twelve afloat and eight waiting, and is loaded only once" {
  play(() => {
    organizer = sample_club()
    expect afloat(organizer).size == 12 and beach(organizer).size == 8
    expect organizer.send(Server.harbor.get()).regatta.day is none
    expect organizer.send(Server.sample.load()) fails e and e.kind is :invalid
  })
}

// This is README.md's example.
test "a new organizer loads the sample, and launches six more by taking a seat herself" {
  play(() => {
    tab = signed_in("organizer").open_tab("/")
    tab.click("Load the sample club")
    expect tab.is_visible("This seat gets 6 children afloat:")
    tab.click("Take this seat, as Clementine's helper")
    expect in_boat(tab, "Clementine", ".flock b")
      == ["Hana", "Alfie", "Callum", "Layla", "Ethan", "Poppy"]
    expect shown_on_beach(tab) == ["Finn", "Zosia"]
  })
}

test "removing the sample's members leaves a real member's sign-ups" {
  play(() => {
    (organizer, (ann, _)) = (sample_club(), invited("ann"))
    satsuma = copy boat(ann, "Satsuma").id
    ann.send(Server.seats.take_seat(satsuma, :helper))
    enter_all(ann, ["Mia"])
    rosa = as_candidate(organizer, "sample-rosa")
    remove_sample(organizer)
    expect afloat(ann).is_empty() and beach(ann) == ["Mia"] and crew(ann, "Satsuma", :helper).is_me
    expect organizer.send(Server.drivers.approve(rosa)) fails e
      and e.message == "That person isn't a member of the club."
  })
}

const warning =
  "This roster includes the sample club's made-up people, so no racing place is certain."

test "a parent is warned that a place behind the sample's crews isn't certain" {
  play(() => {
    (organizer, (ann, _)) = (sample_club(), invited("ann"))
    enter_all(ann, ["Mia"])
    expect beach(ann).find("Mia") == 8
    since = checkpoint()
    set_cover(organizer, 12)
    wait(20s)
    expect told("ann", since)
      == [warning, "Mia has a racing place.", "You have no seat in a safety boat."]

    tab = ann.open_tab("/")
    expect tab.is_visible(warning)
    tab.visit("/start-list")
    tab.set_printing(true)
    expect tab.is_visible(warning)
  })
}

type Step = load | remove | clear_roster

// This leaves the sample's members in the club with no sign-ups, and lets it be loaded again.
fn clear_roster(organizer: TestClient) {
  organizer.send(
    Server.regatta.start_next(Seen.of(organizer.send(Server.regatta.setup()).sign_ups))
  )
  for boat in organizer.send(Server.regatta.setup()).boats {
    organizer.send(Server.boats.remove(Seen.of(boat)))
  }
}

test "the screens and the mail warn just while the sample's members are there" {
  set_time_limit(2m)
  steps = [each(Step.all), each(Step.all)]
  play(() => {
    (organizer, (ann, ann_id)) = (sample_club(), invited("ann"))
    tabs = [ann.open_tab("/"), ann.open_tab("/start-list"), organizer.open_tab("/")]
    for i, step in steps {
      // This mail is queued before the step, and sent after it.
      since = checkpoint()
      set_peer("smtp", :down)
      _ = organizer.send(Server.entries.enter_for(dinghy_of("Sailor {i}"), ann_id))
      if step is :load | :clear_roster { clear_roster(organizer) }
      if step is :load { organizer.send(Server.sample.load()) }
      if step is :remove { remove_sample(organizer) }
      wait(5s)
      set_peer("smtp", :ok)
      wait(30s)

      has_sample = organizer.send(Server.people.list()).any(it => it.standing is :sample)
      news = told("ann", since) else panic("she's told of her entry")
      expect news.find(warning) == if has_sample { some(0) } else { none }
      for tab in tabs { expect tab.is_visible(warning) == has_sample }
    }
  })
}

// ## Removing it

test "removing the sample asks first, and leaves nothing made up but its boats" {
  play(() => {
    (organizer, (ann, _), (bo, _)) = (sample_club(), invited("ann"), invited("bo"))
    enter_all(ann, ["Mia"])
    set_cover(organizer, 12)
    office = organizer.open_tab("/setup")
    office.type("Club", "Heron Water")
    office.click("Save")
    office.click("Remove the sample's members")
    expect afloat(ann).has("Mia")
    expect office.is_visible("Mia will go back to the beach.")
    enter_all(bo, ["Leo"])
    wait(5s)
    office.click("Remove them")
    expect office.has_text(css("body"), "changed since") and afloat(ann).size == 22

    office.click("Remove the sample's members")
    expect office.is_visible("Mia and Leo will go back to the beach.")
    since = checkpoint()
    office.click("Remove them")
    wait(20s)
    shown = ann.send(Server.harbor.get())
    expect beach(ann) == ["Mia", "Leo"] and shown.moored.size == 4
    expect shown.regatta == (Details { club: "Heron Water", day: none, notice: "" })
    expect told("ann", since)?.first() == "Mia is 1st on the beach, waiting for a racing place."
    expect told("bo", since)?.first() == "Leo is 2nd on the beach, waiting for a racing place."
    expect not ann.open_tab("/").is_visible(warning)
  })
}

test "the club's name and notice go only if they're still the sample's, and a day stays" {
  (own_name, own_notice) = (each(false, true), each(false, true))
  play(() => {
    office = sample_club().open_tab("/setup")
    if own_name { office.type("Club", "Heron Water") }
    if own_notice { office.type("Notice to members", "Bring a flask.") }
    keep_sign_ups_for(office, "2027-05-01")
    office.click("Remove the sample's members")
    office.click("Cancel")
    office.click("Remove the sample's members")
    office.click("Remove them")
    expect office.value("Club") == if own_name { "Heron Water" } else { "Our sailing club" }
    expect office.value("Notice to members") == if own_notice { "Bring a flask." } else { "" }
    expect office.value("Day") == "2027-05-01"
  })
}

test "the removal is refused only if other children would go back" {
  play(() => {
    (organizer, (ann, _)) = (sample_club(), invited("ann"))
    enter_all(ann, ["Mia"])
    set_cover(organizer, 10)
    organizer.send(Server.entries.withdraw(Seen.of(entry_of(ann, "Ada"))))
    removing = Server.sample.remove(Seen.of(organizer.send(Server.sample.returning())))
    mia = entry_of(ann, "Mia")
    (zoe, in_blue) = (dinghy_of("Zoe"), Dinghy { ..mia.dinghy, color: :blue })
    _ = organizer.send(Server.entries.update(mia.number, Edit.of(mia.dinghy, zoe)))
    expect organizer.send(removing) fails e and e.message.contains("changed since you saw it")

    // Tom is already on the beach.
    _ = organizer.send(Server.entries.update(mia.number, Edit.of(zoe, in_blue)))
    enter_all(organizer, ["Tom"])
    organizer.send(removing)
    expect beach(ann) == ["Mia", "Tom"]
  })
}

// Real volunteers can complete a made-up driver's crew, or make one of their own.
type RealCrews = Int where 0 <= it <= 2
type RealChildren = Int where 0 <= it <= 8
type Withdrawals = Int where 0 <= it <= 20

test "the question names just the children who then go back" (
  cover: Cover,
  crews: RealCrews,
  children: RealChildren,
  withdrawals: Withdrawals,
) {
  play(() => {
    (organizer, (ann, _)) = (sample_club(), invited("ann"))
    set_cover(organizer, cover)
    if crews >= 1 { _ = crewed_boat("Tern", "bo", "cy") }
    if crews >= 2 { take_seat(ann, "Clementine", :helper) }

    for child in Child.all[..withdrawals] {
      organizer.send(Server.entries.withdraw(Seen.of(entry_of(ann, child.sailor))))
    }

    for i in 0..children { enter_all(ann, ["Sailor {i}"]) }
    (office, was_afloat) = (organizer.open_tab("/setup"), afloat(ann))
    office.click("Remove the sample's members")
    asked = office.texts(css("dialog p"))
    office.click("Remove them")
    beached = beach(ann).filter(sailor => was_afloat.has(sailor))
    names = with Intl = messages.English {} { locale.list(beached) }
    who = if beached.is_empty() { "No real child" } else { names }
    expect asked == ["{who} will go back to the beach."]
    expect not ann.send(Server.harbor.get()).has_sample
  })
}

test "the question has room for a long name on a phone" {
  play(() => {
    organizer = sample_club()
    enter_all(organizer, ["W".repeat(60)])
    set_cover(organizer, 12)
    office = organizer.open_tab("/setup")
    office.resize(390, 800)
    office.click("Remove the sample's members")
    expect not office.overflows_horizontally(css("dialog"))
  })
}
