// The routines that each person has starred, to keep them at the top of their first screen.
import server/backend { Now, User }
import ./access
import ./state { State }

// Returns the routines' ids.
export query list(user: User, db: State) -> List<Text> { access.practice_list(db, user) }

export mutation set_starred(user: User, edit db: State, now: Now, id: Text, is_starred: Bool) {
  _ = access.release(db, user, id)
  if is_starred { db.stars.put((id, user.id), now) } else { db.stars.remove((id, user.id)) }
}
