// Joining, signing in, and a user's own account.
import calls { Edit }
import server/backend { Password, Session, Tx, User }
import ../share/joining { anyone_may_join }
import ./account_mail
import ./roles { Role }
import ./state { database, State, head }

pub type UserName = state.UserName

pub fn name_of(db: State, user_id: Str) -> Text { db.names.get(user_id) else "" }

fn own_name(db: State, user: User) -> UserName {
  db.names.get(user.id) else panic("every account has a name")
}

pub data Me { name: UserName, role: Role }

export query me(user: User, db: State) -> Me {
  Me { name: own_name(db, user), role: roles.with_rank(user.role) }
}

// The first lab head starts out as "Lab head", but their decisions should carry their own name.
export mutation rename(edit db: State, edit tx: Tx, name: Edit<UserName>) -> UserName {
  change_name(edit db, tx, tx.user_id, name)
}

// The log shows each person's current name, so anyone who could change theirs could pass as
// another.
pub fn change_name(edit db: State, tx: Tx, id: Str, name: Edit<UserName>) -> UserName {
  _ = head(tx, to: "change a name")
  renamed = name.over(db.names.get(id) else fail calls.not_found("There's no such person."))
  db.names.put(id, renamed)
  renamed
}

// The page calls this twice: the first call mails a code, and the second brings it. Without that, a
// stranger could take someone's address, and be let in by a lab head who goes by it. The
// function that's passed last runs in the transaction that adds the user. It can refuse them or
// save rows.
export mutation join(
  edit session: Session,
  name: UserName,
  email: Text,
  password: Password,
  code: Text?,
) by anyone {
  safe to repeat

  if not anyone_may_join { fail calls.forbidden("You need an invitation to join.") }
  account_mail.check_can_send()
  backend.sign_up_with_code(edit session, email, password, code, database, (draft, user) => {
    draft.state.names.insert(user.id, name)
  })
}

export mutation sign_in(edit session: Session, email: Text, password: Password) by anyone {
  safe to repeat

  backend.sign_in(edit session, email, password, database)
}

export mutation change_password(
  edit session: Session,
  user: User,
  old_password: Password,
  new_password: Password,
) {
  backend.change_password(edit session, user, old_password, new_password, database, (_, _) => {})
}
