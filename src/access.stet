// Who may see and do what. Queries and mutations ask these functions, and don't test the caller
// themselves.
import calls
import server/backend { User }
import ./roles { Role }

// A caller who has been let in. Only this module can make one, so a query can't skip the check.
pub check Member { pub readonly id: Text, pub readonly is_organizer: Bool }

pub fn viewer(user: User) -> Member { member(user.id, user.role) }

fn member(id: Str, rank: Int) -> Member {
  claim succeeds == (rank >= Role.member.rank())

  if rank < Role.member.rank() {
    fail calls.forbidden("The organizer hasn't let you in yet.").with_code("newcomer")
  }

  Member { id, is_organizer: rank >= Role.organizer.rank() }
}
