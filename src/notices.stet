// The mail that saves members from watching the roster. A job holds no names, and its mail says how
// things stand when it's sent, so one that's late doesn't bring old news.
import error
import json { Json }
import smtp
import zone
import server/jobs
import server/mail
import server/saved_state { Tx }
import ../share/club { sample_warning }
import ../share/places { Place }
import ./access { Member }
import ./lineup { Lineup }
import ./mail_settings { Mailer }
import ./sample
import ./seats
import ./state { State, database }

pub table Topic | subject: Str {
  sign_ups      | "Your sign-ups for the regatta have changed"
  let_in        | "Welcome to the regatta's roster"
  approved      | "You're approved to drive a safety boat"
}

Topic is Json { is_saved = true }

// Only a notice about sign-ups may give the day.
data Notice { member_id: Text, topic: Topic, gives_day: Bool = false }
Notice is Json { is_saved = true }

data Notices {}

Notices is jobs.Queue {
  name = "notices"
  Value = Notice
}

fn job_owner(member_id: Str, topic: Topic) -> Text { "{member_id} {topic.name}" }

// ## Who is mailed

pub fn add_let_in(edit tx: Tx, member_id: Str) {
  add(edit tx, Notice { member_id, topic: :let_in })
}

pub fn add_approved(edit tx: Tx, member_id: Str) {
  add(edit tx, Notice { member_id, topic: :approved })
}

// If the mail that this replaces was to give the day, so is this one.
fn add_sign_ups(edit tx: Tx, member_id: Str, has_new_day: Bool) {
  owner = job_owner(member_id, :sign_ups)

  // Only a later release's job can't be read, and the day does no harm.
  owes_day = (Notices {}.first_for(tx, owner)?.value.gives_day == true) catch _ { true }
  add(edit tx, Notice { member_id, topic: :sign_ups, gives_day: has_new_day or owes_day })
}

// It replaces a job on the same topic that's still waiting, which would send the same words.
fn add(edit tx: Tx, notice: Notice) {
  if sample.is_sample(notice.member_id) { return }
  owner = job_owner(notice.member_id, notice.topic)
  Notices {}.remove_for(edit tx, owner)
  Notices {}.add(edit tx, owner, notice)
}

// This is part of every change, so no mutation can forget to tell a beached child's parent.
pub fn add_for_change(before: State, after: State, edit tx: Tx) {
  end_finished_regattas_mail(before, after, edit tx)
  has_new_day = keeps_sign_ups_for_new_day(before, after)

  // Once it's over, that's the only news.
  if before.regatta.is_over(tx.now) and not has_new_day { return }
  for id in members_to_tell(before, after, tx.user_id) { add_sign_ups(edit tx, id, has_new_day) }
}

fn keeps_sign_ups_for_new_day(before: State, after: State) -> Bool {
  after.regatta.details.day != before.regatta.details.day and after.has_sign_ups()
}

fn members_to_tell(before: State, after: State, actor_id: Str) -> Set<Text> {
  // Whoever has a child launched or beached is told, even if it's their own doing.
  claim every number: Int {
    if before.entries.row(number) is not none and after.entries.row(number) is some(entry) {
      Lineup.of(before).afloat().has(number) == Lineup.of(after).afloat().has(number)
        or result.has(entry.owner)
    }
  }

  // So is whoever is seated by someone else's change, as a standby is who steps in.
  claim every id: Text {
    id == actor_id or before.seats.row(id) == after.seats.row(id) or result.has(id)
  }

  // Nobody is left signed up for another day without being told, even whoever chose it.
  claim if after.regatta.details.day != before.regatta.details.day {
    every id: Text { not is_signed_up(after, id) or result.has(id) }
  }

  var ids = changed_sign_ups(before, after)
  _ = ids.swap_remove(actor_id)

  (was_afloat, is_afloat) = (Set.of(Lineup.of(before).afloat()), Set.of(Lineup.of(after).afloat()))
  for row in after.entries.all() {
    invariant every number: Int {
      if before.entries.row(number) is not none and after.entries.row(number) is some(entry) {
        _rest.rows_left().get(number) is not none
          or was_afloat.has(number) == is_afloat.has(number)
          or ids.has(entry.owner)
      }
    }

    number = row.key()
    if before.entries.has(number) and was_afloat.has(number) != is_afloat.has(number) {
      ids.add(row.value().owner)
    }
  }

  if keeps_sign_ups_for_new_day(before, after) {
    owners = after.entries.all().values().map(entry => entry.owner)
    for id in owners + after.seats.all().keys() + after.standbys.all().keys() { ids.add(id) }
  }

  ids
}

spec fn is_signed_up(db: State, id: Str) -> Bool {
  db.seats.row(id) is not none
    or db.standbys.row(id) is not none
    or any number: Int { db.entries.row(number)?.owner == id }
}

// Returns the members who have a seat, an offer or an entry that was added, edited or removed.
fn changed_sign_ups(before: State, after: State) -> Set<Text> {
  claim every id: Text {
    before.seats.row(id) == after.seats.row(id) or result.has(id)
  }

  holders = before.seats.all().keys() + after.seats.all().keys()
  var ids = Set.of(holders.filter(id => before.seats.get(id) != after.seats.get(id)))
  for id in before.standbys.all().keys() + after.standbys.all().keys() {
    if before.standbys.get(id) != after.standbys.get(id) { ids.add(id) }
  }

  for (number, entry) in before.entries.all().to_list() + after.entries.all().to_list() {
    if before.entries.get(number) != after.entries.get(number) { ids.add(entry.owner) }
  }

  ids
}

// ## When a mail ends
//
// A job is tried until the relay accepts its mail, it's no longer news, or it's given up.

fn is_still_news(db: State, now: Moment, notice: Notice) -> Bool {
  match notice.topic {
    :sign_ups => not db.regatta.is_over(now)
    :let_in => true
    :approved => db.drivers.get(notice.member_id) == :approved
  }
}

// `is_still_news` is asked at each try, so it would miss a regatta that ends and is given a new day
// between two of them.
fn end_finished_regattas_mail(before: State, after: State, edit tx: Tx) {
  if before.regatta.is_over(tx.now) and not after.regatta.is_over(tx.now) {
    for id in after.names.all().keys() { Notices {}.remove_for(edit tx, job_owner(id, :sign_ups)) }
  }
}

// This is asked after a try has failed.
fn is_given_up(topic: Topic, was_refused: Bool, age: Duration) -> Bool {
  topic is not :sign_ups and (was_refused or age >= 72h)
}

// ## Sending it

// Sends the notices until the server stops. account_mail.stet logs what's wrong with the settings.
pub fn send_all() {
  (mailer, site_url) = (mail_settings.mailer(), mail_settings.site_url()) catch _ { return }

  options = jobs.Options {
    give_up: :not_ever,  // `is_given_up` decides.
    max_concurrent: 8,

    // Otherwise a mail that's held up could arrive after the one that corrects it.
    max_concurrent_per_owner: 1,
  }

  // There's one relay, but `:one_peer` would have everyone wait when it refuses some address.
  Notices {}.run_calls(
    database,
    :peer_per_owner,
    job => try_to_send(mailer, site_url, job),
    options,
  )
}

fn try_to_send(mailer: Mailer, site_url: Href, job: jobs.Job<Notice>) {
  verdict = send(mailer, site_url, job.value) else return
  check_sent(verdict) catch e {
    (was_refused, age) = (verdict is :give_up(_, _), Clock.now() - job.added_at)
    fail if is_given_up(job.value.topic, was_refused, age) { jobs.give_up(e) } else { e }
  }
}

fn check_sent(verdict: error.Verdict<Text>) {
  // `require_sent` gives up on some of these, whatever the queue's options say.
  if verdict is :give_up(reason, _) { fail error.other("{reason}") }
  jobs.require_sent(verdict)
}

// Returns none if there's no longer anything to send.
fn send(mailer: Mailer, site_url: Href, notice: Notice) -> error.Verdict<Text>? {
  account = try database.members().get(notice.member_id)
  member = try access.recipient(account)
  news = try current_news(database.state(), member, notice)
  address = smtp.Address.parse_international(account.name)
    else return :give_up(error.other("bad address"), none)
  message = smtp.Mail {
    sender: smtp.Mailbox { name: "", address: mailer.sender },
    to: [smtp.Mailbox { name: "", address }],
    subject: notice.topic.subject,
    text: "{news}\n\nSee the roster at {site_url}\n",
  }

  with mail.Transport = mailer.relay { mail.try_send("", message) }
}

fn current_news(db: State, member: Member, notice: Notice) -> Text? {
  if is_still_news(db, Clock.now(), notice) { body(db, member, notice) } else { none }
}

// ## What it says

fn body(db: State, member: Member, notice: Notice) -> Text {
  match notice.topic {
    :sign_ups => {
      warning = if sample.is_loaded(db) { "{sample_warning}\n" } else { "" }
      day = if notice.gives_day { "{day_line(db)}\n" } else { "" }
      warning + day + summary(db, member).join("\n")
    }
    :let_in => "The organizer has let you in, so you can enter a dinghy or crew a safety boat."
    :approved => "You can now take a driver's seat."
  }
}

fn day_line(db: State) -> Text {
  day = db.regatta.details.day else return "No day is set for the regatta."
  "The regatta is on {zone.format("%A, %B %-d, %Y", day.start_of_day())}."
}

fn summary(db: State, member: Member) -> List<Text> {
  var lines = List<Text>()
  for (number, place) in places_of(db, member.id) {
    saved = db.entries.get(number) else panic("its number came from this table")
    sailor = access.entry(member, saved).dinghy.sailor
    lines.push(match place {
      :afloat => "{sailor} has a racing place."
      waiting => "{sailor} is {waiting.wording()}, waiting for a racing place."
    })
  }

  if lines.is_empty() { lines.push("You have no dinghy entered.") }
  lines.push(match seats.seat_name(db, member.id) {
    some(seat) => "You're {seat}."
    none => "You have no seat in a safety boat."
  })

  if db.standbys.get(member.id) is some(standby) {
    lines.push("You're standing by {standby.offer.wording}.")
  }

  lines
}

// Returns the number and the place of each of a member's entries.
fn places_of(db: State, member_id: Str) -> List<(Int, Place)> {
  claim result.map(it => it.0)
    == Lineup.of(db).queue.filter(it => db.entries.row(it)?.owner == member_id)
  claim every (number, place) in result { Lineup.of(db).has_at(place, number) }

  lineup = Lineup.of(db)
  lineup.queue
    .filter(number => db.entries.get(number)?.owner == member_id)
    .map(number => (number, lineup.place_of(number) else panic("it came from the queue")))
}
