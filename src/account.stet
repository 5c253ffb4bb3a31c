// Signing in, and a user's own account.
import calls { Edit }
import server/backend { Password, Session, User }
import ./access { Ability }
import ./roles { Role }
import ./state { database, State }

pub type UserName = state.UserName

pub fn name_of(db: State, user_id: Str) -> UserName { db.names.get(user_id) else "Someone" }

// The page offers only what `abilities` lists.
pub data Me { name: UserName, role: Role, abilities: List<Ability> }

export query me(user: User, db: State) -> Me {
  Me {
    name: name_of(db, user.id),
    role: roles.with_rank(user.role),
    abilities: Ability.all.filter(ability => access.may(user.role, ability)),
  }
}

export mutation rename(user: User, edit db: State, name: Edit<UserName>) -> UserName {
  saved = db.names.get(user.id) else fail calls.not_found()
  new_name = name.over(saved)
  db.names.put(user.id, new_name)
  new_name
}

// This school takes people only by invitation. No screen calls this, and it's only here so that a
// request to join is told why it's refused.
export mutation join(
  edit _: Session,
  name: UserName,
  email: Text,
  password: Password,
  code: Text?,
) by anyone {
  safe to repeat

  claim fails

  // A request that didn't match these names would get a different refusal.
  _ = (name, email, password, code)
  fail calls.forbidden("You need an invitation to join.")
}

export mutation sign_in(edit session: Session, email: Text, password: Password) by anyone {
  safe to repeat

  backend.sign_in(edit session, email, password, database)
}

export mutation change_password(
  edit session: Session,
  user: User,
  old_password: Password,
  new_password: Password,
) {
  backend.change_password(edit session, user, old_password, new_password, database, (_, _) => {})
}
