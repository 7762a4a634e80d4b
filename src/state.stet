// What the server saves. The rules that every change has to follow are in this module's parts.
//
// Whether a dinghy is confirmed isn't saved. It follows from its place in the queue and the number
// of crewed boats, so the two can never disagree.
import time
import unicode
import server/members
import server/private_rows { Private }
import server/saved_state
import server/store
import ../share/club { DinghyClass, Post, SailColor, StandbyOffer }
import ./notices
import ./roles { Role }
import ./sample

part state/rules, state/invariants, state/specs

// A form shows the message that follows each `where`.
pub type UserName = Text
  where not it.is_blank() and it.char_count() <= 100, "Enter a name of up to 100 characters."

pub type BoatName = Text
  where not it.is_blank() and it.char_count() <= 30, "Name the boat, in up to 30 characters."

pub type SailorName = Text
  where not it.is_blank() and it.char_count() <= 60, "Name the sailor, in up to 60 characters."

pub type SailNumber = Text where it.char_count() <= 12, "Keep the sail number to 12 characters."

pub type Title = Text
  where not it.is_blank() and it.char_count() <= 80, "Enter a name of up to 80 characters."

pub type Notice = Text where it.char_count() <= 500, "Keep the notice to 500 characters."

// How many dinghies one crewed boat looks after.
pub type Cover = Int where 1 <= it <= 12, "A boat can cover from 1 to 12 dinghies."

pub data Details {
  club: Title = "Our sailing club",
  title: Title = "Spring Junior Regatta",
  day: time.Date? = none,
  notice: Notice = "",
}

pub data Regatta { details: Details = Details {}, cover: Cover = 6 }

// The server doesn't know the club's time zone, so this waits until the day has ended in all of
// them. The last is 12 hours behind UTC.
pub fn Regatta.is_over(self, now: Moment) -> Bool {
  @details.day is some(day) and has_ended(day, now)
}

pub fn has_ended(day: time.Date, now: Moment) -> Bool { now >= day.start_of_day() + 36h }

pub data Boat { name: BoatName }

pub type Driving = asked | approved

// `number` says which seats were taken first. Whoever replaced someone, as a standby or in a swap,
// counts as having boarded when they did, which is `inherited`, so the boat keeps its flock.
pub data Seat { boat_id: Text, post: Post, number: Int, inherited: Int? = none }

pub fn Seat.boarded(self) -> Int { @inherited else @number }

pub data SeatIndexes { position: store.Index<(Text, Text)> }

pub SeatIndexes is store.Indexes<Text, Seat> {
  // No seat holds two people.
  fn add_keys(edit self, _holder_id: Text, seat: Seat) {
    @position.add_unique((seat.boat_id, seat.post.name))
  }
}

// `number` says who joined the standby list first.
pub data Standby { offer: StandbyOffer, number: Int }

pub data Dinghy {
  sailor: SailorName,
  class: DinghyClass = :optimist,
  sail_number: SailNumber = "",
  color: SailColor = :red,
}

pub data Entry { dinghy: Dinghy, entered_at: Moment }

pub type State {
  // Only the methods below change this, since its day says what the sign-ups are for.
  pub readonly regatta: Regatta = Regatta {},

  // By member id. Show these to others, and not email addresses.
  pub names: store.Table<Text, UserName> = store.Table(),
  pub drivers: store.Table<Text, Driving> = store.Table(),  // by member id
  pub boats: store.Table<Text, Boat> = store.Table(),  // by id, in the order that they were added

  // The key is the holder's id, so nobody can hold two seats.
  pub seats: store.Table<Text, Seat, store.InMemory, SeatIndexes> = store.Table(),

  // The key is the member's id, so nobody is on the list twice.
  pub standbys: store.Table<Text, Standby> = store.Table(),

  // The queue, by number. An entry names a child, so it's private. Its owner is the member whose
  // sign-up it is.
  pub entries: store.Table<Int, Private<Entry>> = store.Table(),

  // Each entry, seat and standby is given the next number, as at a shop's counter.
  pub next_number: Int = 1,
}

pub State is store.Tables

pub const database = saved_state.Database<State>.new()

// Users sign in with an email address that they've shown is theirs. Their session is in a cookie.
pub const store_options: saved_state.Options = saved_state.Options {
  members: members.Options {
    token_transport: :cookie,
    names: :confirmed_emails,
    // So that an organizer who leaves can be removed by another.
    top_role: Role.organizer.rank(),
  },
}

// ## Reading it

// Returns the id of the member in a seat, if there is one.
pub fn State.holder(self, boat_id: Str, post: Post) -> Text? {
  claim (result is not none) == @is_filled(boat_id, post)
  claim if result is some(id) {
    @seats.row(id) is some(seat) and seat.boat_id == boat_id and seat.post == post
  }

  @seats.find(it => it.position, (boat_id, post.name))?.0
}

// Whether that seat is empty and the boat's other one is filled.
pub fn State.is_short_of(self, boat_id: Str, post: Post) -> Bool {
  claim result == (not @is_filled(boat_id, post) and @is_filled(boat_id, post.other()))

  @holder(boat_id, post) is none and @holder(boat_id, post.other()) is not none
}

pub fn State.has_sign_ups(self) -> Bool {
  claim result == not @has_no_sign_ups()

  @entries.size() > 0 or @seats.size() > 0 or @standbys.size() > 0
}

// ## Changing it

pub fn State.take_number(edit self) -> Int {
  @next_number += 1
  @next_number - 1
}

pub fn State.set_cover(edit self, cover: Cover) { @regatta.cover = cover }

pub fn State.set_details(edit self, details: Details) {
  // Whoever signed up has promised nothing for another day.
  proved require details.day == @regatta.details.day or @has_no_sign_ups()

  @regatta.details = details
}

// The sign-ups stand for the day in `details`. main.stet says who may call this.
pub fn State.keep_sign_ups_for(edit self, details: Details) { @regatta.details = details }
