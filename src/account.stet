// Joining, signing in, and a user's own account.
import calls { Edit }
import server/backend { Password, Session, User }
import ./access
import ./account_mail
import ./state { database, State, UserName }

pub fn name_of(db: State, user_id: Str) -> Text { db.names.get(user_id) else "" }

pub data Profile { name: UserName, is_name_held: Bool, is_cataloger: Bool, is_admin: Bool }

export query profile(user: User, db: State) -> Profile {
  Profile {
    name: db.names.get(user.id) else panic("every account is given a name"),
    is_name_held: db.held_names.has(user.id),
    is_cataloger: access.is_cataloger(user),
    is_admin: access.is_admin(user),
  }
}

// For the screens that visitors may open too.
export query profile_if_signed_in(user: User?, db: State) -> Profile? by anyone {
  profile(try user, db)
}

// The catalog credits a person by this name.
export mutation rename(user: User, edit db: State, change: Edit<UserName>) -> UserName {
  if db.held_names.has(user.id) {
    fail calls.forbidden("The bureau has set your name, so you can't change it.")
  }

  name = change.over(profile(user, db).name)
  db.names.put(user.id, name)
  name
}

// The page calls this twice: the first call mails a code, and the second brings it. Without that, a
// stranger could take someone's address, and be given their records by staff who go by it. The
// function that's passed last runs in the transaction that adds the user. It can refuse them or
// save rows.
export mutation join(
  edit session: Session,
  name: UserName,
  email: Text,
  password: Password,
  code: Text?,
) by anyone {
  safe to repeat

  account_mail.check_can_send()
  backend.sign_up_with_code(edit session, email, password, code, database, (draft, user) => {
    draft.state.names.insert(user.id, name)
  })
}

export mutation sign_in(edit session: Session, email: Text, password: Password) by anyone {
  safe to repeat

  backend.sign_in(edit session, email, password, database)
}

export mutation change_password(
  edit session: Session,
  user: User,
  old_password: Password,
  new_password: Password,
) {
  backend.change_password(edit session, user, old_password, new_password, database, (_, _) => {})
}
