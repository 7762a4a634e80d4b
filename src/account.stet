// Joining, signing in, and a user's own account.
import calls { Edit }
import server/backend { Password, Session, Tx, User }
import ./access
import ./account_mail
import ./roles { Role }
import ./spelling { is_same_name }
import ./standbys
import ./state { database, State }

pub type UserName = state.UserName

pub fn name_of(db: State, user_id: Str) -> Text { db.names.get(user_id) else "" }

pub data Me { id: Text, name: UserName, role: Role, is_approved_by_name: Bool }

export query me(user: User, db: State) -> Me {
  name = db.names.get(user.id) else panic("every account is given a name")
  Me {
    id: user.id,
    name,
    role: roles.with_rank(user.role),
    is_approved_by_name: access.is_approved_by_name(db, user.id, user.role),
  }
}

export mutation rename(edit db: State, edit tx: Tx, name: Edit<UserName>) -> UserName {
  saved = db.names.get(tx.user_id) else panic("every account is given a name")
  new_name = name.over(saved)
  is_new = not is_same_name(new_name, saved)
  if is_new and access.is_approved_by_name(db, tx.user_id, tx.role) {
    if db.seats.get(tx.user_id)?.post == :driver {
      remedy = if db.regatta.is_over(tx.now) {
        "Ask an organizer to empty your driver's seat"
      } else {
        "Give up your driver's seat"
      }

      fail calls.invalid("{remedy} first, since a new name has to be approved.")
    }

    db.drivers.put(tx.user_id, :asked)
    standbys.end_offer_to_drive(edit db, tx.user_id)
  }

  db.names.put(tx.user_id, new_name)
  new_name
}

// The page calls this twice: the first call mails a code, and the second brings it. Without that, a
// stranger could take someone's address, and be given their records by an organizer who goes by it.
// The function that's passed last runs in the transaction that adds the user.
export mutation join(
  edit session: Session,
  name: UserName,
  email: Text,
  password: Password,
  code: Text?,
) by anyone {
  safe to repeat

  account_mail.check_can_send()
  backend.sign_up_with_code(edit session, email, password, code, database, (draft, user) => {
    draft.state.names.insert(user.id, name)
  })
}

export mutation sign_in(edit session: Session, email: Text, password: Password) by anyone {
  safe to repeat

  backend.sign_in(edit session, email, password, database)
}

export mutation change_password(
  edit session: Session,
  user: User,
  old_password: Password,
  new_password: Password,
) {
  backend.change_password(edit session, user, old_password, new_password, database, (_, _) => {})
}
