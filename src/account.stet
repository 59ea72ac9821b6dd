// Joining, signing in, and a user's own account.
import calls
import server/backend { Password, Session, User }
import ../share/joining { anyone_may_join }
import ./account_mail
import ./families
import ./roles { Role }
import ./state { database, State }

pub type UserName = state.UserName

pub fn name_of(db: State, user_id: Str) -> Text { db.names.get(user_id) else "" }

// Two people may have one name, so the number says which account it is.
pub data NameTag { key number: Int, name: Text }

pub fn name_tag(db: State, user_id: Str) -> NameTag {
  number = db.account_numbers.get(user_id) else panic("every account has a number")
  NameTag { number, name: name_of(db, user_id) }
}

pub fn set_name(edit db: State, user_id: Str, name: UserName) {
  db.names.put(user_id, name)
  give_number(edit db, user_id)
}

// Leaves alone an account that has one.
pub fn give_number(edit db: State, user_id: Str) {
  if db.account_numbers.has(user_id) { return }
  db.account_numbers.insert(user_id, db.account_numbers.size() + 1)
}

pub data Me { name: Text, family: families.Family?, is_mediator: Bool, is_admin: Bool }

export query me(user: User, db: State) -> Me {
  Me {
    name: name_of(db, user.id),
    family: if db.actor(user.id, user.role) is :family(id) { families.shown(db, id) } else { none },
    is_mediator: roles.mediates(user.role),
    is_admin: user.role >= Role.admin.rank(),
  }
}

// The page calls this twice: the first call mails a code, and the second brings it. Without that, a
// stranger could take someone's address, and be given their records by staff who go by it. The
// function that's passed last runs in the transaction that adds the user. It can refuse them or
// save rows.
export mutation join(
  edit session: Session,
  name: UserName,
  email: Text,
  password: Password,
  code: Text?,
) by anyone {
  safe to repeat

  if not anyone_may_join { fail calls.forbidden("You need an invitation to join.") }
  account_mail.check_can_send()
  backend.sign_up_with_code(edit session, email, password, code, database, (draft, user) => {
    set_name(edit draft.state, user.id, name)
  })
}

export mutation sign_in(edit session: Session, email: Text, password: Password) by anyone {
  safe to repeat

  backend.sign_in(edit session, email, password, database)
}

export mutation change_password(
  edit session: Session,
  user: User,
  old_password: Password,
  new_password: Password,
) {
  backend.change_password(edit session, user, old_password, new_password, database, (_, _) => {})
}
