// What the server saves, and the rules that every change has to follow.
//
// Whether a dinghy is confirmed isn't saved. It follows from its place in the queue and the number
// of crewed boats, so the two can never disagree.
import time
import unicode
import server/members
import server/private_rows { Private }
import server/saved_state
import server/store
import ../share/club { DinghyClass, Post, SailColor, StandbyOffer }
import ./notices
import ./roles { Role }
import ./sample

// A form shows the message that follows each `where`.
pub type UserName = Text
  where not it.is_blank() and it.char_count() <= 100, "Enter a name of up to 100 characters."

pub type BoatName = Text
  where not it.is_blank() and it.char_count() <= 30, "Name the boat, in up to 30 characters."

pub type SailorName = Text
  where not it.is_blank() and it.char_count() <= 60, "Name the sailor, in up to 60 characters."

pub type SailNumber = Text where it.char_count() <= 12, "Keep the sail number to 12 characters."

pub type Title = Text
  where not it.is_blank() and it.char_count() <= 80, "Enter a name of up to 80 characters."

pub type Notice = Text where it.char_count() <= 500, "Keep the notice to 500 characters."

// How many dinghies one crewed boat looks after.
pub type Cover = Int where 1 <= it <= 12, "A boat can cover from 1 to 12 dinghies."

pub data Details {
  club: Title = "Our sailing club",
  title: Title = "Spring Junior Regatta",
  day: time.Date? = none,
  notice: Notice = "",
}

pub data Regatta { details: Details = Details {}, cover: Cover = 6 }

// The server doesn't know the club's time zone, so this waits until the day has ended in all of
// them. The last is 12 hours behind UTC.
pub fn Regatta.is_over(self, now: Moment) -> Bool {
  @details.day is some(day) and has_ended(day, now)
}

pub fn has_ended(day: time.Date, now: Moment) -> Bool { now >= day.start_of_day() + 36h }

pub data Boat { name: BoatName }

pub type Driving = asked | approved

// `number` says which seats were taken first. Whoever replaced someone, as a standby or in a swap,
// counts as having boarded when they did, which is `inherited`, so the boat keeps its flock.
pub data Seat { boat_id: Text, post: Post, number: Int, inherited: Int? = none }

pub fn Seat.boarded(self) -> Int { @inherited else @number }

pub data SeatIndexes { position: store.Index<(Text, Text)> }

pub SeatIndexes is store.Indexes<Text, Seat> {
  // No seat holds two people.
  fn add_keys(edit self, _holder_id: Text, seat: Seat) {
    @position.add_unique((seat.boat_id, seat.post.name))
  }
}

// `number` says who joined the standby list first.
pub data Standby { offer: StandbyOffer, number: Int }

pub data Dinghy {
  sailor: SailorName,
  class: DinghyClass = :optimist,
  sail_number: SailNumber = "",
  color: SailColor = :red,
}

pub data Entry { dinghy: Dinghy, entered_at: Moment }

pub type State {
  // Only the methods below change this, since its day says what the sign-ups are for.
  pub readonly regatta: Regatta = Regatta {},

  // By member id. Show these to others, and not email addresses.
  pub names: store.Table<Text, UserName> = store.Table(),
  pub drivers: store.Table<Text, Driving> = store.Table(),  // by member id
  pub boats: store.Table<Text, Boat> = store.Table(),  // by id, in the order that they were added

  // The key is the holder's id, so nobody can hold two seats.
  pub seats: store.Table<Text, Seat, store.InMemory, SeatIndexes> = store.Table(),

  // The key is the member's id, so nobody is on the list twice.
  pub standbys: store.Table<Text, Standby> = store.Table(),

  // The queue, by number. An entry names a child, so it's private. Its owner is the member whose
  // sign-up it is.
  pub entries: store.Table<Int, Private<Entry>> = store.Table(),

  // Each entry, seat and standby is given the next number, as at a shop's counter.
  pub next_number: Int = 1,
}

pub State is store.Tables

pub const database = saved_state.Database<State>.new()

// Users sign in with an email address that they've shown is theirs. Their session is in a cookie.
pub const store_options: saved_state.Options = saved_state.Options {
  members: members.Options {
    token_transport: :cookie,
    names: :confirmed_emails,
    // So that an organizer who leaves can be removed by another.
    top_role: Role.organizer.rank(),
  },
}

pub State is saved_state.Stored {
  keeps_members = true
  keeps_jobs = true
  staff_role = Role.organizer.rank()  // The lowest rank for an export that takes `Staff`.

  fn add_to_change(before: State, edit after: State, edit tx: saved_state.Tx) {
    notices.add_for_change(before, after, edit tx)
  }

  // Who may change what. Each `keeps_rule` is proved for every mutation, and tested at each change.
  fn rules(before: State, after: State, edit tx: saved_state.Tx) {
    State { regatta, names, drivers, boats, seats, standbys, entries, next_number } = after
    is_organizer = tx.role >= Role.organizer.rank()

    only_own_name = names.all_changes(before.names, (id, _, _) => id == tx.user_id)
    kept_names =
      tx.keeps_rule("only an organizer can set someone else's name", only_own_name or is_organizer)
    proved require kept_names

    // People know a driver or a family by name, so a new one would hand on what the member has.
    names_stay = names.all_changes(before.names, (id, was, name) => {
      id == tx.user_id or was is none or name is none or name == was
    })

    kept_names_stay = tx.keeps_rule("nobody renames someone else", names_stay)
    proved require kept_names_stay

    same_setup = regatta == before.regatta and boats.all_changes(before.boats, (_, _, _) => false)
    kept_setup = tx.keeps_rule(
      "only an organizer sets up the regatta and its boats",
      same_setup or is_organizer,
    )
    proved require kept_setup

    only_asks = drivers.all_changes(before.drivers, (id, _, driving) => {
      id == tx.user_id and driving != :approved
    })

    kept_approvals = tx.keeps_rule("only an organizer approves drivers", only_asks or is_organizer)
    proved require kept_approvals

    // An organizer approves a person, whom she knows by name.
    approved_names_stay = names.all_changes(before.names, (id, was, name) => {
      old_name = was else return true
      drivers.get(id) != :approved
        or name.map(it => unicode.name_key(it)) == unicode.name_key(old_name)
    })

    kept_approved_names = tx.keeps_rule(
      "only an organizer keeps an approval under a new name",
      approved_names_stay or is_organizer,
    )
    proved require kept_approved_names

    may_sign_up = tx.role >= Role.member.rank() and not before.regatta.is_over(tx.now)
    only_own_seat = seats.all_changes(before.seats, (id, _, _) => {
      may_sign_up and (id == tx.user_id or after.has_stepped_in(before, id))
    })

    kept_seats = tx.keeps_rule(
      "a member changes only their own seat, though a standby may step in",
      only_own_seat or is_organizer,
    )
    proved require kept_seats

    // A new name ends an offer to drive, even once the regatta is over.
    only_own_offer = standbys.all_changes(before.standbys, (id, was, standby) => {
      if id != tx.user_id { return may_sign_up and after.has_stepped_in(before, id) }
      may_sign_up or (was is not none and standby?.offer == :help)
    })

    kept_offers = tx.keeps_rule(
      "a member changes only their own place on the standby list",
      only_own_offer or is_organizer,
    )
    proved require kept_offers

    list_in_order = standbys.all_changes(before.standbys, (_, was, standby) => {
      number = standby?.number else return true
      if was is some(it) { number == it.number } else { before.next_number <= number < next_number }
    })

    kept_list_in_order =
      tx.keeps_rule("a standby joins at the back of the list, and keeps their place", list_in_order)
    proved require kept_list_in_order

    // Only a clock that was set back could leave one from before, and that mustn't stop a sign-in.
    none_left_short = regatta.is_over(tx.now)
      or not after.has_seat_to_fill()
      or (before.has_seat_to_fill() and not before.regatta.is_over(tx.now))
    tx.guard_rule("no boat is left one short while a suitable member stands by", none_left_short)
    if not tx.skips_proof {
      proved require if before.is_valid() { none_left_short }
    }

    only_own_entries = entries.all_changes(before.entries, (_, old_entry, new_entry) => {
      may_sign_up
        and (old_entry is none or old_entry?.owner == tx.user_id)
        and (new_entry is none or new_entry?.owner == tx.user_id)
    })

    kept_entries =
      tx.keeps_rule("a member changes only their own entries", only_own_entries or is_organizer)
    proved require kept_entries

    joins_at_back = next_number >= before.next_number
      and entries.all_changes(before.entries, (number, old_entry, new_entry) => {
        if old_entry is some(entry) {
          new_entry is none or new_entry?.owner == entry.owner
        } else {
          new_entry is none or before.next_number <= number < next_number
        }
      })

    kept_joins_at_back =
      tx.keeps_rule("nobody jumps the queue, or takes over another's place in it", joins_at_back)
    proved require kept_joins_at_back

    // A corrected spelling can't be told from another child, who would be ahead of those waiting.
    same_sailors = entries.all_changes(before.entries, (_, old_entry, new_entry) => {
      was = old_entry else return true
      now = new_entry else return true
      was.read(private_rows.read_as(was.owner)).map(it => unicode.name_key(it.dinghy.sailor))
        == now.read(private_rows.read_as(now.owner)).map(it => unicode.name_key(it.dinghy.sailor))
    })

    kept_sailors = tx.keeps_rule(
      "only an organizer puts a new name on a place in the queue",
      same_sailors or is_organizer,
    )
    proved require kept_sailors

    // The rules below see to it that a standby is a member.
    seats_to_members = seats.all_changes(before.seats, (id, _, seat) => {
      seat is none or before.standbys.has(id) or after.may_be_given_to(tx, id)
    })

    approvals_to_members = drivers.all_changes(before.drivers, (id, _, driving) => {
      driving is none or after.may_be_given_to(tx, id)
    })

    entries_to_members =
      entries.all_new_values(before.entries, it => it.owner, id => after.may_be_given_to(tx, id))
    kept_to_members = tx.keeps_rule(
      "only a member is given a seat, an entry or an approval",
      seats_to_members and approvals_to_members and entries_to_members,
    )
    proved require kept_to_members

    only_members_join = standbys.all_changes(before.standbys, (id, was, standby) => {
      was is not none or standby is none or after.may_be_given_to(tx, id)
    })

    kept_members_join = tx.keeps_rule("only a member joins the standby list", only_members_join)
    proved require kept_members_join

    // A removal needn't touch these tables, and a rule can't see whose account changed. So this
    // tests every row, and can't be proved.
    tx.guard_rule("a removed member holds no seat, entry or approval", after.has_only_members(tx))
    tx.guard_rule(
      "a removed member doesn't stand by",
      standbys.all().keys().all(id => after.is_in_club(tx, id)),
    )

    // The seats' unique index guards this, both here and at a start.
    if not tx.skips_proof {
      proved require if before.has_one_to_a_seat() { after.has_one_to_a_seat() }
    }
  }

  // What's true of the rows themselves. Each can be broken from either side, so has two tests.
  fn invariants(before: State, after: State, edit checks: saved_state.Checks) {
    State { drivers, boats, seats, standbys, entries, next_number, .. } = after

    drivers_approved = seats.all_changes(before.seats, (id, _, _) => after.may_keep_seat(id))
      and drivers.all_changes(
        before.drivers,
        (id, was, _) => was != :approved or after.may_keep_seat(id),
      )
    kept_drivers_approved = checks.keeps_rule("only an approved member drives", drivers_approved)
    proved require kept_drivers_approved

    boats_exist = seats.all_new_values(before.seats, seat => seat.boat_id, id => boats.has(id))
      and boats.all_changes(before.boats, (id, _, _) => {
        boats.has(id) or (after.holder(id, :driver) is none and after.holder(id, :helper) is none)
      })

    kept_boats_exist = checks.keeps_rule("every seat is in one of the club's boats", boats_exist)
    proved require kept_boats_exist

    standbys_free = standbys.all_changes(before.standbys, (id, _, _) => after.may_stay_on_list(id))
      and seats.all_changes(before.seats, (id, _, _) => after.may_stay_on_list(id))
      and drivers.all_changes(before.drivers, (id, _, _) => after.may_stay_on_list(id))
    checks.guard_rule(
      "a standby has no seat, and offers to drive only if they're approved",
      standbys_free,
    )

    // Otherwise a new entry could be given a number that's ahead of an older one's.
    new_ones_given = entries.all_changes(before.entries, (number, was, _) => {
      was is not none or number < next_number
    })

    old_ones_given =
      next_number >= before.next_number or entries.all().keys().all(it => it < next_number)
    numbers_given = new_ones_given and old_ones_given
    kept_numbers_given = checks.keeps_rule("every entry's number has been given out", numbers_given)
    proved require kept_numbers_given

    // Those only test the rows that changed, and this proves that they're enough for all the rest.
    prove if checks.have_passed() { drivers_approved and boats_exist and numbers_given }
    proved require if checks.have_passed() and before.has_approved_drivers() {
      after.has_approved_drivers()
    }

    proved require if checks.have_passed() and before.has_seats_in_boats() {
      after.has_seats_in_boats()
    }

    proved require if checks.have_passed() and before.has_valid_standbys() {
      after.has_valid_standbys()
    }

    proved require if checks.have_passed() and before.has_given_numbers() {
      after.has_given_numbers()
    }
  }
}

// These are true of every State that's saved, so a mutation's claim may suppose them.
spec fn State.has_approved_drivers(self) -> Bool {
  every id: Text {
    if @seats.row(id)?.post == :driver { @drivers.row(id) == :approved }
  }
}

pub spec fn State.is_valid(self) -> Bool { @has_valid_seats() and @has_valid_standbys() }

pub spec fn State.has_valid_seats(self) -> Bool { @has_one_to_a_seat() and @has_seats_in_boats() }

pub spec fn State.has_one_to_a_seat(self) -> Bool {
  every id: Text {
    every other_id: Text {
      if id != other_id and @seats.row(id) is some(seat) and @seats.row(other_id) is some(other) {
        seat.boat_id != other.boat_id or seat.post != other.post
      }
    }
  }
}

pub spec fn State.has_seats_in_boats(self) -> Bool {
  every id: Text {
    if @seats.row(id) is some(seat) { @boats.row(seat.boat_id) is not none }
  }
}

pub spec fn State.has_valid_standbys(self) -> Bool {
  every id: Text {
    if @standbys.row(id) is some(standby) {
      @seats.row(id) is none and (standby.offer is :help or @drivers.row(id) == :approved)
    }
  }
}

pub spec fn State.has_given_numbers(self) -> Bool {
  every number: Int { @entries.row(number) is none or number < @next_number }
}

pub proof fn a_new_state_is_valid() {
  spec db = State {}
  claim db.has_approved_drivers() and db.has_valid_seats() and db.has_given_numbers()
  claim db.has_valid_standbys()
}

// The store refuses a change by someone who has been removed, but a proof doesn't know that.
fn State.may_be_given_to(self, tx: saved_state.Tx, id: Str) -> Bool {
  id == tx.user_id or @is_in_club(tx, id)
}

fn State.has_only_members(self, tx: saved_state.Tx) -> Bool {
  @seats.all().keys().all(id => @is_in_club(tx, id))
    and @drivers.all().keys().all(id => @is_in_club(tx, id))
    and @entries.all().map(row => row.value().owner).all(id => @is_in_club(tx, id))
}

// The routes ask access.check_is_member. This doesn't, so that a slip there isn't in the rules too.
fn State.is_in_club(self, tx: saved_state.Tx, id: Str) -> Bool {
  (sample.is_sample(id) and @names.has(id))
    or (tx.members.get(id) is some(account)
      and account.role >= Role.member.rank()
      and not account.disabled)
}

// Whether a standby has left the list to complete a crew, in a post that they offered, and without
// passing anyone whose turn came first. This shares no code with stepping_in.stet, which it checks.
pub fn State.has_stepped_in(self, before: State, id: Str) -> Bool {
  claim result
    == (before.standbys.row(id) is some(was)
      and @seats.row(id) is some(held)
      and @standbys.row(id) is none
      and @is_filled(held.boat_id, held.post.other())
      and before.has_offered(id, held.post)
      and @has_nobody_before(was, held.post))

  standby = before.standbys.get(id) else return false
  seat = @seats.get(id) else return false
  not @standbys.has(id)
    and @holder(seat.boat_id, seat.post.other()) is not none
    and (seat.post is :helper or standby.offer is :drive)
    and @standbys.all().values().all(other => not other.goes_before(standby, seat.post))
}

pub spec fn State.has_nobody_before(self, standby: Standby, post: Post) -> Bool {
  every id: Text {
    if @standbys.row(id) is some(other) { not other.goes_before(standby, post) }
  }
}

pub fn Standby.goes_before(self, other: Standby, post: Post) -> Bool {
  match (post, @offer, other.offer) {
    (:driver, :help, _) | (:helper, :drive, :help) => false
    (:helper, :help, :drive) => true
    else => @number < other.number
  }
}

fn State.may_keep_seat(self, member_id: Str) -> Bool {
  @seats.get(member_id)?.post != :driver or @drivers.get(member_id) == :approved
}

fn State.may_stay_on_list(self, member_id: Str) -> Bool {
  standby = @standbys.get(member_id) else return true
  not @seats.has(member_id) and (standby.offer is :help or @drivers.get(member_id) == :approved)
}

// Returns the id of the member in a seat, if there is one.
pub fn State.holder(self, boat_id: Str, post: Post) -> Text? {
  claim (result is not none) == @is_filled(boat_id, post)
  claim if result is some(id) {
    @seats.row(id) is some(seat) and seat.boat_id == boat_id and seat.post == post
  }

  @seats.find(it => it.position, (boat_id, post.name))?.0
}

// Whether that seat is empty and the boat's other one is filled.
pub fn State.is_short_of(self, boat_id: Str, post: Post) -> Bool {
  claim result == (not @is_filled(boat_id, post) and @is_filled(boat_id, post.other()))

  @holder(boat_id, post) is none and @holder(boat_id, post.other()) is not none
}

fn State.has_seat_to_fill(self) -> Bool {
  claim result == @has_fillable_seat()

  offers = @standbys.all().values().map(standby => standby.offer)
  Post.all.any(post => {
    offers.any(offer => offer.covers(post))
      and @boats.all().keys().any(id => @is_short_of(id, post))
  })
}

pub spec fn State.has_fillable_seat(self) -> Bool {
  any boat_id: Text {
    any post: Post { @is_fillable(boat_id, post) }
  }
}

pub spec fn State.has_no_new_gap(self, was: State) -> Bool {
  every boat_id: Text {
    every post: Post {
      if @is_fillable(boat_id, post) { was.is_fillable(boat_id, post) }
    }
  }
}

// That seat is all that its boat lacks, and someone suitable stands by.
pub spec fn State.is_fillable(self, boat_id: Str, post: Post) -> Bool {
  @boats.row(boat_id) is not none
    and not @is_filled(boat_id, post)
    and @is_filled(boat_id, post.other())
    and any id: Text { @has_offered(id, post) }
}

pub spec fn State.has_offered(self, id: Str, post: Post) -> Bool {
  @standbys.row(id) is some(standby) and (post is :helper or standby.offer is :drive)
}

pub spec fn State.is_filled(self, boat_id: Str, post: Post) -> Bool {
  any id: Text {
    @seats.row(id) is some(seat) and seat.boat_id == boat_id and seat.post == post
  }
}

pub fn State.take_number(edit self) -> Int {
  @next_number += 1
  @next_number - 1
}

pub fn State.set_cover(edit self, cover: Cover) { @regatta.cover = cover }

pub fn State.set_details(edit self, details: Details) {
  // Whoever signed up has promised nothing for another day.
  proved require details.day == @regatta.details.day or @has_no_sign_ups()

  @regatta.details = details
}

// The sign-ups stand for the day in `details`. main.stet says who may call this.
pub fn State.keep_sign_ups_for(edit self, details: Details) { @regatta.details = details }

pub fn State.has_sign_ups(self) -> Bool {
  claim result == not @has_no_sign_ups()

  @entries.size() > 0 or @seats.size() > 0 or @standbys.size() > 0
}

pub spec fn State.has_no_sign_ups(self) -> Bool {
  (every number: Int { @entries.row(number) is none })
    and every id: Text { @seats.row(id) is none and @standbys.row(id) is none }
}

pub spec fn State.differs_only_in_seats(self, was: State) -> Bool {
  identical(self, State { ..was, seats: @seats })
}

pub spec fn State.differs_only_in_crews(self, was: State) -> Bool {
  identical(self, State { ..was, seats: @seats, standbys: @standbys, next_number: @next_number })
    and @next_number >= was.next_number
}

pub spec fn State.differs_only_in_sign_ups(self, was: State) -> Bool {
  identical(self, State {
    ..was,
    seats: @seats,
    standbys: @standbys,
    drivers: @drivers,
    entries: @entries,
  })
}
