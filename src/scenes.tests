// What the scenes share. A feature's .tests file keeps only the helpers that no other needs.
//
// `Server.FILE.NAME(…)` makes the call that the page would. A client's `send` sends it and returns
// the result, or fails as it would on the page. `post_call` returns the whole reply.
import calls { Edit, Seen }
import test_tabs { BrowserTab, css }
import time
import server/scenarios {
  Checkpoint, Reply, TestClient, anonymous, as_user, becomes_true, checkpoint, last_as_reply, wait,
}
import ../share/club { Post, StandbyOffer }
import ./account
import ./boats
import ./drivers { Candidate }
import ./entries { Entry }
import ./harbor { Crew, SafetyBoat, Sailor, Vacancy }
import ./people { Person }
import ./regatta
import ./reset
import ./sample
import ./seats
import ./standbys
import ./state { BoatName, Cover, Details, Dinghy, SailorName, UserName }
import ./swaps { Swap }

// ## People

// The settings in `play` add an organizer, who is `signed_in("organizer")`.
pub fn signed_in(name: Str) -> TestClient {
  signing_in = Server.account.sign_in("{name}@example.com", "a-password")
  as_user(name).with_login(anonymous().post_call(signing_in))
}

// Returns a newcomer, who has made their own account.
pub fn joined(name: Str) -> TestClient {
  since = checkpoint()
  _ = post_join(name, none)
  as_user(name).with_login(post_join(name, mailed_code(name, since)))
}

pub fn post_join(name: Str, code: Text?) -> Reply {
  anonymous().post_call(Server.account.join(name, "{name}@example.com", "a-password", code))
}

// Returns a member whom the organizer has invited, and their account's id.
pub fn invited(name: Str) -> (TestClient, Text) {
  since = checkpoint()
  signed_in("organizer").send(Server.people.invite(name, "{name.lower_ascii()}@example.com"))
  anonymous().send(Server.reset.set_password(mailed_code(name, since), "a-password"))
  member = signed_in(name)
  (copy member, id_of(member))
}

pub fn approved(name: Str) -> (TestClient, Text) {
  (driver, id) = invited(name)
  organizer = signed_in("organizer")
  organizer.send(Server.drivers.approve(as_candidate(organizer, id)))
  (driver, id)
}

pub fn id_of(person: TestClient) -> Text { copy person.send(Server.account.me()).id }

// Someone as an organizer's screen shows them now.
pub fn as_listed(organizer: TestClient, id: Str) -> Seen<Person> {
  everyone = organizer.send(Server.people.list())
  Seen.of(everyone.first_where(person => person.id == id) else panic("not listed"))
}

pub fn as_candidate(organizer: TestClient, id: Str) -> Seen<Candidate> {
  Seen.of(Candidate { id, name: as_listed(organizer, id).value.name })
}

pub fn rename(member: TestClient, was: Str, name: Str) {
  _ = member.send(Server.account.rename(Edit.of(UserName(was), UserName(name))))
}

pub fn sign_in_by_form(tab: BrowserTab, name: Str, password: Str) {
  tab.type("Email", "{name}@example.com")
  tab.type("Password", password)
  tab.click("Sign in")
}

// ## Setting up

// Loads the sample club, and returns its organizer.
pub fn sample_club() -> TestClient {
  organizer = signed_in("organizer")
  organizer.send(Server.sample.load())
  organizer
}

pub fn remove_sample(organizer: TestClient) {
  organizer.send(Server.sample.remove(Seen.of(organizer.send(Server.sample.returning()))))
}

// Returns the new boat's id.
pub fn add_boat(organizer: TestClient, name: Str) -> Text {
  organizer.send(Server.boats.add(BoatName.of(Text(name)) else panic("that isn't a name")))
  copy boat(organizer, name).id
}

// Adds a boat with two new members in it, and returns its driver and its helper.
pub fn crewed_boat(name: Str, driver_name: Str, helper_name: Str) -> (TestClient, TestClient) {
  id = add_boat(signed_in("organizer"), name)
  ((driver, _), (helper, _)) = (approved(driver_name), invited(helper_name))
  driver.send(Server.seats.take_seat(id, :driver))
  helper.send(Server.seats.take_seat(id, :helper))
  (driver, helper)
}

pub fn set_cover(organizer: TestClient, cover: Cover) {
  was = organizer.send(Server.regatta.setup()).cover
  _ = organizer.send(Server.regatta.set_cover(Edit.of(was, cover)))
}

// Saves a day, or "" for none, and keeps any sign-ups. It returns once the mail has gone.
pub fn set_day(organizer: TestClient, new_day: Str) {
  was = organizer.send(Server.regatta.setup()).details
  change = Edit.of(was, Details { ..was, day: time.Date.parse(new_day) })
  _ = organizer.send(Server.regatta.postpone(change))
  wait(20s)
}

pub fn keep_sign_ups_for(office: BrowserTab, new_day: Str) {
  office.type("Day", new_day)
  office.click("Save")
  office.click("Keep the sign-ups")
}

// ## Signing up

pub fn dinghy_of(sailor: Str) -> Dinghy {
  Dinghy { sailor: SailorName.of(Text(sailor)) else panic("that isn't a name") }
}

pub fn enter_all(member: TestClient, sailors: [Str]) {
  for sailor in sailors { _ = member.send(Server.entries.enter(dinghy_of(sailor))) }
}

pub fn take_seat(member: TestClient, boat_name: Str, post: Post) {
  member.send(Server.seats.take_seat(boat(member, boat_name).id, post))
}

pub fn empty_seat(member: TestClient, boat_name: Str, post: Post) {
  member.send(Server.seats.give_up(Seen.of(crew(member, boat_name, post).holding)))
}

pub fn stand_by(member: TestClient, offer: StandbyOffer) {
  _ = member.send(Server.standbys.join(offer))
}

pub fn as_shown(organizer: TestClient, holder: TestClient, chosen: TestClient) -> Seen<Swap> {
  Seen.of(organizer.send(Server.swaps.preview(id_of(holder), id_of(chosen))).swap)
}

pub fn swap(organizer: TestClient, holder: TestClient, chosen: TestClient) {
  organizer.send(Server.swaps.agree(as_shown(organizer, holder, chosen)))
}

// ## Reading the harbor

pub fn names(sailors: [Sailor]) -> List<Text> { sailors.map(it => Text(it.entry.dinghy.sailor)) }

pub fn afloat(member: TestClient) -> List<Text> {
  member.send(Server.harbor.get()).crewed.flat_map(boat => names(boat.flock))
}

pub fn beach(member: TestClient) -> List<Text> { names(member.send(Server.harbor.get()).beach) }

pub fn entry_of(member: TestClient, sailor: Str) -> Entry {
  harbor = member.send(Server.harbor.get())
  everyone = harbor.crewed.flat_map(boat => boat.flock) + harbor.beach
  copy (everyone.first_where(it => it.entry.dinghy.sailor == sailor)
    else panic("not entered")).entry
}

pub fn boat(member: TestClient, name: Str) -> SafetyBoat {
  harbor = member.send(Server.harbor.get())
  copy ((harbor.crewed + harbor.moored).first_where(it => it.name == name) else panic("no boat"))
}

pub fn crew(member: TestClient, boat_name: Str, post: Post) -> Crew {
  :crew(crew) = boat(member, boat_name).berths[Int(post)].occupant else panic("that seat is empty")
  crew
}

pub fn vacancy(member: TestClient, boat_name: Str, post: Post) -> Vacancy {
  :vacancy(vacancy) =
    boat(member, boat_name).berths[Int(post)].occupant else panic("that seat is filled")
  vacancy
}

// The whole text of each match for `selector` in a boat's part of the picture.
pub fn in_boat(tab: BrowserTab, boat_name: Str, selector: Str) -> List<Text> {
  tab.texts(css("article[aria-label={boat_name}] {selector}"))
}

pub fn shown_on_beach(tab: BrowserTab) -> List<Text> { tab.texts(css(".beach li b")) }

pub fn headline(tab: BrowserTab) -> Text { tab.texts(css(".headline")).join("") }

// ## Reading the mail

// Returns the code in the newest mail to them, which starts with that or with a link that ends in
// it.
pub fn mailed_code(name: Str, since: Checkpoint) -> Text {
  to_them: Text = "MAIL {name.lower_ascii()}@example.com"
  expect becomes_true(20s, () => not since.outgoing_calls(to_them).is_empty())
  line = copy last_as_reply(since.outgoing_calls(to_them)).body.lines()[0]
  Text(line.cut('#').1 else line)
}

// Returns the news in the one mail that they've had, or none if they've had none.
pub fn told(name: Str, since: Checkpoint) -> List<Text>? {
  mails = since.outgoing_calls("MAIL {name}@example.com")
  if mails.is_empty() { return none }
  expect mails.size == 1
  body = copy last_as_reply(mails).body
  body.cut_text("See the roster at").0.trim().lines().map(line => Text(line))
}

// Waits for the mail, and returns whom each went to, by the name in their address. They're sorted,
// and someone who has had two is there twice.
pub fn mailed(since: Checkpoint) -> List<Text> {
  wait(20s)
  since.outgoing_calls("MAIL").map(mail => Text(mail.text["MAIL ".size..].cut('@').0)).sorted()
}
