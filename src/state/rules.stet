// The rules that the store tests after every change. Each `keeps_rule` is proved for every mutation
// too, and a `guard_rule` only if a `proved require` follows it.
//
// A comment such as "Rule 11" names one of NOTES.md's rules that always hold. The others are in:
// - 1 to 3: the claims in lineup.stet, and on each mutation that gains or loses places.
// - 4: the claims in seats.stet and harbor.stet.
// - 9: access.stet, and the claims in main.stet and harbor.stet.
// - 13: `State.set_details`, and the claims in main.stet and notices.stet.
// - 16: the claims in swaps.stet.
// - 17 and 18: only tests, in harbor.tests, test/print_preview.py and notices.tests.
part of state

pub State is saved_state.Stored {
  keeps_members = true
  keeps_jobs = true
  staff_role = Role.organizer.rank()  // The lowest rank for an export that takes `Staff`.

  fn add_to_change(before: State, edit after: State, edit tx: saved_state.Tx) {
    notices.add_for_change(before, after, edit tx)
  }

  // Who may change what.
  fn rules(before: State, after: State, edit tx: saved_state.Tx) {
    // A new table won't compile until it's listed here, so give it some rules.
    State {
      regatta: _,
      names: _,
      drivers: _,
      boats: _,
      seats: _,
      standbys: _,
      entries: _,
      next_number: _,
    } = after

    guard_names(before, after, edit tx)
    guard_setup(before, after, edit tx)
    guard_approvals(before, after, edit tx)
    guard_seats(before, after, edit tx)
    guard_standbys(before, after, edit tx)
    guard_stepping_in(before, after, edit tx)
    guard_entries(before, after, edit tx)
    guard_membership(before, after, edit tx)

    // Rule 5. The seats' keys guard it, both here and at a start. Without a line like this of its
    // own, this function wouldn't leave those of its helpers for the mutations to prove.
    if not tx.skips_proof {
      proved require if before.has_one_to_a_seat() { after.has_one_to_a_seat() }
    }
  }

  // What's true of the rows themselves, so it's also tested of rows that another build has saved.
  fn invariants(before: State, after: State, edit checks: saved_state.Checks) {
    // Rule 6.
    drivers_approved = drivers_stay_approved(before, after)
    kept_drivers_approved = checks.keeps_rule("only an approved member drives", drivers_approved)
    proved require kept_drivers_approved

    boats_exist = seats_stay_in_boats(before, after)
    kept_boats_exist = checks.keeps_rule("every seat is in one of the club's boats", boats_exist)
    proved require kept_boats_exist

    // Rules 5 and 6.
    checks.guard_rule(
      "a standby has no seat, and offers to drive only if they're approved",
      standbys_stay_free(before, after),
    )

    // Rule 2. Otherwise a new entry could be given a number that's ahead of an older one's.
    numbers_given = numbers_stay_given(before, after)
    kept_numbers_given = checks.keeps_rule("every entry's number has been given out", numbers_given)
    proved require kept_numbers_given

    // Those only test the rows that changed, and this proves that they're enough for all the rest.
    prove if checks.have_passed() { drivers_approved and boats_exist and numbers_given }
    proved require if checks.have_passed() and before.has_approved_drivers() {
      after.has_approved_drivers()
    }

    proved require if checks.have_passed() and before.has_seats_in_boats() {
      after.has_seats_in_boats()
    }

    proved require if checks.have_passed() and before.has_valid_standbys() {
      after.has_valid_standbys()
    }

    proved require if checks.have_passed() and before.has_given_numbers() {
      after.has_given_numbers()
    }
  }
}

fn is_organizer(tx: saved_state.Tx) -> Bool { tx.role >= Role.organizer.rank() }

fn is_open_to_caller(before: State, tx: saved_state.Tx) -> Bool {
  tx.role >= Role.member.rank() and not before.regatta.is_over(tx.now)
}

// ## Names, the regatta and approvals

// Rule 11.
fn guard_names(before: State, after: State, edit tx: saved_state.Tx) {
  only_own_name = after.names.all_changes(before.names, (id, _, _) => id == tx.user_id)
  kept_names = tx.keeps_rule(
    "only an organizer can set someone else's name",
    only_own_name or is_organizer(tx),
  )
  proved require kept_names

  // People know a driver or a family by name, so a new one would hand on what the member has.
  names_stay = after.names.all_changes(before.names, (id, was, name) => {
    id == tx.user_id or was is none or name is none or name == was
  })

  kept_names_stay = tx.keeps_rule("nobody renames someone else", names_stay)
  proved require kept_names_stay
}

// Rule 8.
fn guard_setup(before: State, after: State, edit tx: saved_state.Tx) {
  same_setup =
    after.regatta == before.regatta and after.boats.all_changes(before.boats, (_, _, _) => false)
  kept_setup = tx.keeps_rule(
    "only an organizer sets up the regatta and its boats",
    same_setup or is_organizer(tx),
  )
  proved require kept_setup
}

// Rules 8 and 14.
fn guard_approvals(before: State, after: State, edit tx: saved_state.Tx) {
  only_asks = after.drivers.all_changes(before.drivers, (id, _, driving) => {
    id == tx.user_id and driving != :approved
  })

  kept_approvals =
    tx.keeps_rule("only an organizer approves drivers", only_asks or is_organizer(tx))
  proved require kept_approvals

  // An organizer approves a person, whom she knows by name.
  approved_names_stay = after.names.all_changes(before.names, (id, was, name) => {
    old_name = was else return true
    after.drivers.get(id) != :approved
      or name.map(it => unicode.name_key(it)) == unicode.name_key(old_name)
  })

  kept_approved_names = tx.keeps_rule(
    "only an organizer keeps an approval under a new name",
    approved_names_stay or is_organizer(tx),
  )
  proved require kept_approved_names
}

// ## Seats and standbys

// Rule 7, and rule 15 on whose turn it is.
fn guard_seats(before: State, after: State, edit tx: saved_state.Tx) {
  may_sign_up = is_open_to_caller(before, tx)
  only_own_seat = after.seats.all_changes(before.seats, (id, _, _) => {
    may_sign_up and (id == tx.user_id or after.has_stepped_in(before, id))
  })

  kept_seats = tx.keeps_rule(
    "a member changes only their own seat, though a standby may step in",
    only_own_seat or is_organizer(tx),
  )
  proved require kept_seats
}

// Rule 7, and the order of the list.
fn guard_standbys(before: State, after: State, edit tx: saved_state.Tx) {
  may_sign_up = is_open_to_caller(before, tx)

  // A new name ends an offer to drive, even once the regatta is over.
  only_own_offer = after.standbys.all_changes(before.standbys, (id, was, standby) => {
    if id != tx.user_id { return may_sign_up and after.has_stepped_in(before, id) }
    may_sign_up or (was is not none and standby?.offer == :help)
  })

  kept_offers = tx.keeps_rule(
    "a member changes only their own place on the standby list",
    only_own_offer or is_organizer(tx),
  )
  proved require kept_offers

  list_in_order = after.standbys.all_changes(before.standbys, (_, was, standby) => {
    number = standby?.number else return true
    if was is some(it) {
      number == it.number
    } else {
      before.next_number <= number < after.next_number
    }
  })

  kept_list_in_order =
    tx.keeps_rule("a standby joins at the back of the list, and keeps their place", list_in_order)
  proved require kept_list_in_order
}

// Rule 15.
fn guard_stepping_in(before: State, after: State, edit tx: saved_state.Tx) {
  // Only a clock that was set back could leave one from before, and that mustn't stop a sign-in.
  none_left_short = after.regatta.is_over(tx.now)
    or not after.has_seat_to_fill()
    or (before.has_seat_to_fill() and not before.regatta.is_over(tx.now))
  tx.guard_rule("no boat is left one short while a suitable member stands by", none_left_short)
  if not tx.skips_proof {
    proved require if before.is_valid() { none_left_short }
  }
}

// Whether a standby has left the list to complete a crew, in a post that they offered, and without
// passing anyone whose turn came first. This shares no code with stepping_in.stet, which it checks.
pub fn State.has_stepped_in(self, before: State, id: Str) -> Bool {
  claim result
    == (before.standbys.row(id) is some(was)
      and @seats.row(id) is some(held)
      and @standbys.row(id) is none
      and @is_filled(held.boat_id, held.post.other())
      and before.has_offered(id, held.post)
      and @has_nobody_before(was, held.post))

  standby = before.standbys.get(id) else return false
  seat = @seats.get(id) else return false
  not @standbys.has(id)
    and @holder(seat.boat_id, seat.post.other()) is not none
    and (seat.post is :helper or standby.offer is :drive)
    and @standbys.all().values().all(other => not other.goes_before(standby, seat.post))
}

pub fn Standby.goes_before(self, other: Standby, post: Post) -> Bool {
  match (post, @offer, other.offer) {
    (:driver, :help, _) | (:helper, :drive, :help) => false
    (:helper, :help, :drive) => true
    else => @number < other.number
  }
}

fn State.has_seat_to_fill(self) -> Bool {
  claim result == @has_fillable_seat()

  offers = @standbys.all().values().map(standby => standby.offer)
  Post.all.any(post => {
    offers.any(offer => offer.covers(post))
      and @boats.all().keys().any(id => @is_short_of(id, post))
  })
}

// ## Entries

// Rules 7, 2 and 12, in that order.
fn guard_entries(before: State, after: State, edit tx: saved_state.Tx) {
  may_sign_up = is_open_to_caller(before, tx)
  only_own_entries = after.entries.all_changes(before.entries, (_, old_entry, new_entry) => {
    may_sign_up
      and (old_entry is none or old_entry?.owner == tx.user_id)
      and (new_entry is none or new_entry?.owner == tx.user_id)
  })

  kept_entries =
    tx.keeps_rule("a member changes only their own entries", only_own_entries or is_organizer(tx))
  proved require kept_entries

  joins_at_back = after.next_number >= before.next_number
    and after.entries.all_changes(before.entries, (number, old_entry, new_entry) => {
      if old_entry is some(entry) {
        new_entry is none or new_entry?.owner == entry.owner
      } else {
        new_entry is none or before.next_number <= number < after.next_number
      }
    })

  kept_joins_at_back =
    tx.keeps_rule("nobody jumps the queue, or takes over another's place in it", joins_at_back)
  proved require kept_joins_at_back

  // A corrected spelling can't be told from another child, who would be ahead of those waiting.
  same_sailors = after.entries.all_changes(before.entries, (_, old_entry, new_entry) => {
    was = old_entry else return true
    now = new_entry else return true
    was.read(private_rows.read_as(was.owner)).map(it => unicode.name_key(it.dinghy.sailor))
      == now.read(private_rows.read_as(now.owner)).map(it => unicode.name_key(it.dinghy.sailor))
  })

  kept_sailors = tx.keeps_rule(
    "only an organizer puts a new name on a place in the queue",
    same_sailors or is_organizer(tx),
  )
  proved require kept_sailors
}

// ## Membership

// Rule 10.
fn guard_membership(before: State, after: State, edit tx: saved_state.Tx) {
  // The rules below see to it that a standby is a member.
  seats_to_members = after.seats.all_changes(before.seats, (id, _, seat) => {
    seat is none or before.standbys.has(id) or after.may_be_given_to(tx, id)
  })

  approvals_to_members = after.drivers.all_changes(before.drivers, (id, _, driving) => {
    driving is none or after.may_be_given_to(tx, id)
  })

  entries_to_members = after.entries.all_new_values(
    before.entries,
    it => it.owner,
    id => after.may_be_given_to(tx, id),
  )
  kept_to_members = tx.keeps_rule(
    "only a member is given a seat, an entry or an approval",
    seats_to_members and approvals_to_members and entries_to_members,
  )
  proved require kept_to_members

  only_members_join = after.standbys.all_changes(before.standbys, (id, was, standby) => {
    was is not none or standby is none or after.may_be_given_to(tx, id)
  })

  kept_members_join = tx.keeps_rule("only a member joins the standby list", only_members_join)
  proved require kept_members_join

  // A removal needn't touch these tables, and a rule can't see whose account changed. So this
  // tests every row, and can't be proved.
  tx.guard_rule("a removed member holds no seat, entry or approval", after.has_only_members(tx))
  tx.guard_rule(
    "a removed member doesn't stand by",
    after.standbys.all().keys().all(id => after.is_in_club(tx, id)),
  )
}

// The store refuses a change by someone who has been removed, but a proof doesn't know that.
fn State.may_be_given_to(self, tx: saved_state.Tx, id: Str) -> Bool {
  id == tx.user_id or @is_in_club(tx, id)
}

fn State.has_only_members(self, tx: saved_state.Tx) -> Bool {
  @seats.all().keys().all(id => @is_in_club(tx, id))
    and @drivers.all().keys().all(id => @is_in_club(tx, id))
    and @entries.all().map(row => row.value().owner).all(id => @is_in_club(tx, id))
}

// The routes ask access.check_is_member. This doesn't, so that a slip there isn't in the rules too.
fn State.is_in_club(self, tx: saved_state.Tx, id: Str) -> Bool {
  (sample.is_sample(id) and @names.has(id))
    or (tx.members.get(id) is some(account)
      and account.role >= Role.member.rank()
      and not account.disabled)
}
