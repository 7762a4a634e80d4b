// Who may see and do what. Queries and mutations ask these functions, and don't test the caller
// themselves.
import calls
import server/backend { Tx, User }
import server/members { Members }
import server/private_rows { Private }
import ./roles { Role }
import ./sample
import ./state { Entry, State }

// A caller who has been let in. Only this module can make one, so a query can't skip the check.
pub check Member { pub readonly id: Text, pub readonly is_organizer: Bool }

pub fn viewer(user: User) -> Member { member(user.id, user.role) }

// A mutation's caller comes from its Tx, which is who `State.rules` judges.
pub fn actor(tx: Tx) -> Member { member(tx.user_id, tx.role) }

// Mail only goes to someone who could see the same things by signing in.
pub fn recipient(account: members.Member) -> Member? {
  claim (result is not none) == (account.role >= Role.member.rank() and not account.disabled)
  claim if result is some(it) { it.id == account.id }

  if account.disabled { return none }
  member(account.id, account.role) catch _ { none }
}

fn member(id: Str, rank: Int) -> Member {
  claim succeeds == (rank >= Role.member.rank())

  if rank < Role.member.rank() {
    fail calls.forbidden("The organizer hasn't let you in yet.").with_code("newcomer")
  }

  Member { id, is_organizer: rank >= Role.organizer.rank() }
}

// ## Sign-ups

// Returns why `member` may not change a seat or an entry of `owner_id`'s, or none if they may. The
// harbor asks this too, so the page offers only what the server would allow.
pub fn sign_up_refusal(db: State, member: Member, now: Moment, owner_id: Str) -> Str? {
  claim (result is none)
    == (member.is_organizer or (member.id == owner_id and not db.regatta.is_over(now)))

  if member.is_organizer { return none }
  if member.id != owner_id {
    return "Only the organizer can change someone else's sign-up."
  }

  if db.regatta.is_over(now) { return "This regatta is over, so its sign-ups have closed." }
  none
}

pub fn permit_sign_up(db: State, tx: Tx, owner_id: Str) {
  claim succeeds == may_sign_up(db, tx, owner_id)

  if sign_up_refusal(db, actor(tx), tx.now, owner_id) is some(why) { fail calls.forbidden(why) }
}

pub spec fn may_sign_up(db: State, tx: Tx, owner_id: Str) -> Bool {
  tx.role >= Role.organizer.rank()
    or (tx.role >= Role.member.rank() and tx.user_id == owner_id and not db.regatta.is_over(tx.now))
}

// A corrected spelling can't be told from another child, who would take over the place.
pub fn permit_new_sailor(tx: Tx) {
  if not actor(tx).is_organizer {
    fail calls.forbidden("Only an organizer can change the sailor's name.")
  }
}

// An organizer signs people up by their id, which may come from a list that's out of date.
pub fn check_is_member(db: State, accounts: Members, id: Str) {
  claim succeeds == is_in_club(db, accounts, id)

  is_member = match accounts.get(id) {
    some(account) => account.role >= Role.member.rank() and not account.disabled
    none => sample.is_sample(id) and db.names.has(id)
  }

  if not is_member {
    fail calls.invalid("That person isn't a member of the club.")
  }
}

pub spec fn is_in_club(db: State, accounts: Members, id: Str) -> Bool {
  if accounts.get(id) is some(account) {
    return account.role >= Role.member.rank() and not account.disabled
  }

  sample.is_sample(id) and db.names.row(id) is not none
}

// Whether a new name would need approving. An organizer could approve her own.
pub fn is_approved_by_name(db: State, id: Str, rank: Int) -> Bool {
  rank < Role.organizer.rank() and db.drivers.get(id) == :approved
}

// Every member may read every entry, and nobody else may.
pub fn entry(_member: Member, saved: Private<Entry>) -> Entry {
  saved.read(private_rows.read_as(saved.owner)) else panic("it's read as its owner")
}
