// Proves that no query gives away someone else's draft, previous release or practice list.
// Nothing calls this code. Each query that reads the saved data has a proof here, so add one for a
// new query. One proof of them all takes too long to find.
import server/backend { User }
import ../share/plans { Plan }
import ./account
import ./drafts
import ./practice
import ./releases
import ./repairs
import ./roles { Role }
import ./routines
import ./state { Release, State }
import ./syllabus
import ./access

// A draft or a previous release is changed to anything at all, or a star is added or removed.
pub type Secret =
  | draft(id: Text, plan: Plan, edited_at: Moment)
  | previous(id: Text, release: Release?)
  | star(id: Text, user_id: Text, starred_at: Moment?)

// Returns whether the user gets the same reply, or the same refusal, with the secret and without.
fn is_hidden<T, E>(
  secret: Secret,
  db: State,
  user: User,
  ask: fn(State) -> T fails E,
) -> ProofOnly<Bool> {
  changed = with_secret(db, secret, user)
  (before, after) = (outcome(() => ask(db)), outcome(() => ask(changed)))
  proof_only(identical(before, after))
}

// This leaves out a secret that the user may know. It doesn't ask access.stet, or a mistake there
// would change the rule along with the code.
fn with_secret(db: State, secret: Secret, user: User) -> State {
  claim access.readable_drafts(result, user) == access.readable_drafts(db, user)
  claim access.starred_by(result, user) == access.starred_by(db, user)

  var changed = copy db
  match secret {
    :draft(id, plan, edited_at) => if db.drafts.get(id) is some(stored) {
      if is_outsider(user, stored.owner) { changed.save_draft(id, stored.owner, plan, edited_at) }
    }
    :previous(id, _) if not is_outsider(user, db.drafts.get(id)?.owner) => {}
    :previous(id, some(release)) => changed.previous_releases.put(id, release)
    :previous(id, none) => changed.previous_releases.remove(id)
    :star(_, user_id, _) if user_id == user.id => {}
    :star(id, user_id, some(starred_at)) => changed.stars.put((id, user_id), starred_at)
    :star(id, user_id, none) => changed.stars.remove((id, user_id))
  }

  changed
}

fn is_outsider(user: User, teacher_id: Str?) -> Bool {
  user.role < if teacher_id == user.id { Role.teacher.rank() } else { Role.head.rank() }
}

type Outcome<T, E> = replied(T) | refused(E)

fn outcome<T, E>(ask: fn() -> T fails E) -> Outcome<T, E> {
  :replied(ask() catch refusal { return :refused(refusal) })
}

pub fn hidden_in_account(secret: Secret, db: State, user: User) -> ProofOnly<Bool> fails nothing {
  claim result

  is_hidden(secret, db, user, world => account.me(user, world))
}

pub fn hidden_in_drafts(secret: Secret, db: State, user: User) -> ProofOnly<Bool> fails nothing {
  claim result

  is_hidden(secret, db, user, world => drafts.list(user, world))
}

pub fn hidden_in_open_draft(secret: Secret, db: State, user: User, id: Text) -> ProofOnly<Bool>
    fails nothing {
  claim result

  is_hidden(secret, db, user, world => drafts.open(user, world, id))
}

pub fn hidden_in_previous_release(
  secret: Secret,
  db: State,
  user: User,
  id: Text,
) -> ProofOnly<Bool> fails nothing {
  claim result

  is_hidden(secret, db, user, world => releases.previous(user, world, id))
}

pub fn hidden_in_practice_list(secret: Secret, db: State, user: User) -> ProofOnly<Bool>
    fails nothing {
  claim result

  is_hidden(secret, db, user, world => practice.list(user, world))
}

pub fn hidden_in_flagged(secret: Secret, db: State, user: User) -> ProofOnly<Bool> fails nothing {
  claim result

  is_hidden(secret, db, user, world => repairs.list(user, world))
}

pub fn hidden_in_flag_count(secret: Secret, db: State, user: User) -> ProofOnly<Bool>
    fails nothing {
  claim result

  is_hidden(secret, db, user, world => repairs.count(user, world))
}

pub fn hidden_in_impact(secret: Secret, db: State, user: User, id: Text) -> ProofOnly<Bool>
    fails nothing {
  claim result

  is_hidden(secret, db, user, world => repairs.impact(user, world, id))
}

pub fn hidden_in_routines(secret: Secret, db: State, user: User) -> ProofOnly<Bool> fails nothing {
  claim result

  is_hidden(secret, db, user, world => routines.list(user, world))
}

pub fn hidden_in_open_routine(secret: Secret, db: State, user: User, id: Text) -> ProofOnly<Bool>
    fails nothing {
  claim result

  is_hidden(secret, db, user, world => routines.open(user, world, id))
}

pub fn hidden_in_syllabus(secret: Secret, db: State, user: User) -> ProofOnly<Bool> fails nothing {
  claim result

  is_hidden(secret, db, user, world => syllabus.list(user, world))
}

pub fn hidden_in_profile(secret: Secret, db: State, user: User, id: Text) -> ProofOnly<Bool>
    fails nothing {
  claim result

  is_hidden(secret, db, user, world => syllabus.profile(user, world, id))
}
