// Signing in, and a user's own account.
import calls
import time { Date }
import server/backend { Now, Password, Session, User }
import ./calendar
import ./roles { Role }
import ./state { Action, database, State }

pub type UserName = state.UserName

pub fn name_of(db: State, user_id: Str) -> Text { db.names.get(user_id) else "" }

// `today` is in Pune, and comes from here because a phone's clock may be wrong.
pub data Me { id: Text, name: Text, role: Role, allowed: List<Action>, today: Date }

export query me(user: User, db: State, now: Now) -> Me {
  Me {
    id: user.id,
    name: name_of(db, user.id),
    role: roles.with_rank(user.role),
    allowed: state.allowed(user),
    today: calendar.today(now),
  }
}

// A stranger's tallies would spoil the figures, so the only way in is `people.invite`. The page
// never calls this, and it's here to say so to anyone who does.
export mutation join(
  edit _: Session,
  name: UserName,
  email: Text,
  password: Password,
  code: Text?,
) by anyone {
  safe to repeat

  // Without these, a call that sends them would be refused for its unknown fields instead.
  _ = (name, email, password, code)
  fail calls.forbidden("You need an invitation to join.")
}

export mutation sign_in(edit session: Session, email: Text, password: Password) by anyone {
  safe to repeat

  backend.sign_in(edit session, email, password, database)
}

export mutation change_password(
  edit session: Session,
  user: User,
  old_password: Password,
  new_password: Password,
) {
  backend.change_password(edit session, user, old_password, new_password, database, (_, _) => {})
}
