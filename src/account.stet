// Signing in, and a user's own account. Nobody joins without an invitation, from people.stet.
import server/backend { Password, Session, User }
import ./roles
import ./state { database, State }

pub data Me { name: Text, workplace: Text, is_manager: Bool }

export query me(user: User, db: State) -> Me {
  Me {
    name: db.name_of(user.id),
    workplace: db.workplace_name(user.id),
    is_manager: roles.is_manager(user.role),
  }
}

export mutation sign_in(edit session: Session, email: Text, password: Password) by anyone {
  safe to repeat

  backend.sign_in(edit session, email, password, database)
}

export mutation change_password(
  edit session: Session,
  user: User,
  old_password: Password,
  new_password: Password,
) {
  backend.change_password(edit session, user, old_password, new_password, database, (_, _) => {})
}
