// Signing in, and a user's own account.
import calls
import server/backend { Password, Session, User }
import ../share/temperature { Scale }
import ./roles { Role }
import ./state { database, State }

pub type UserName = state.UserName

pub fn name_of(db: State, user_id: Str) -> Text { db.names.get(user_id) else "" }

// `scale` is the one that they read temperatures in.
pub data Me { name: Text, is_host: Bool, is_admin: Bool, scale: Scale }

export query me(user: User, db: State) -> Me {
  Me {
    name: name_of(db, user.id),
    is_host: user.role >= Role.host.rank(),
    is_admin: user.role >= Role.admin.rank(),
    scale: db.scales.get(user.id) else :celsius,
  }
}

export mutation set_scale(user: User, edit db: State, scale: Scale) {
  db.scales.put(user.id, scale)
}

// Only invited people get an account. This tells that to anyone who asks to join, as a page that's
// been open since an earlier release can.
export mutation join(name: Text, email: Text, password: Password, code: Text?) by anyone {
  safe to repeat

  _ = (name, email, password, code)
  fail calls.forbidden("You need an invitation to join.")
}

export mutation sign_in(edit session: Session, email: Text, password: Password) by anyone {
  safe to repeat

  backend.sign_in(edit session, email, password, database)
}

export mutation change_password(
  edit session: Session,
  user: User,
  old_password: Password,
  new_password: Password,
) {
  backend.change_password(edit session, user, old_password, new_password, database, (_, _) => {})
}
