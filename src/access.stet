// Who may see and do what. Queries and mutations get their rows from these functions, and don't
// test the user themselves.
import calls
import server/backend { User }
import server/private_rows { Private }
import ../share/figures { Figure }
import ../share/plans { Plan }
import ./roles { Role }
import ./state { Release, SavedDraft, SavedFigure, State }

// To oversee is to work on other teachers' routines.
pub type Ability = teach | oversee | keep_syllabus | give_roles

pub fn may(rank: Int, ability: Ability) -> Bool {
  match ability {
    :teach => rank >= Role.teacher.rank()
    :oversee | :keep_syllabus | :give_roles => rank >= Role.head.rank()
  }
}

table refusal(ability: Ability) -> Str {
  :teach         => "Only a teacher can work on routines."
  :oversee       => "Only its teacher or a head teacher can change that routine."
  :keep_syllabus => "Only a head teacher can change the syllabus."
  :give_roles    => "Only a head teacher can give out roles."
}

pub fn permit(rank: Int, ability: Ability) {
  if not may(rank, ability) { fail calls.forbidden(refusal(ability)) }
}

// What it takes to invite someone to a role of this rank.
pub fn to_invite(rank: Int) -> Ability {
  if rank == Role.student.rank() { :teach } else { :give_roles }
}

// Everyone who is signed in may read the syllabus.
pub fn syllabus(db: State, _user: User) -> List<Figure> {
  claim db.is_syllabus(result)

  db.figures.all().map(row => row.value().with_id(row.key()))
}

pub fn figure_to_change(db: State, user: User, id: Str) -> SavedFigure {
  permit(user.role, :keep_syllabus)
  db.figures.get(id) else fail calls.not_found("There's no such figure.")
}

pub data Draft { id: Text, teacher_id: Text, plan: Plan, edited_at: Moment }

// Another teacher's draft gets the same answer as one that doesn't exist.
pub fn draft(db: State, user: User, id: Str) -> Draft {
  claim succeeds == (drafted(db, user, id) is not none)
  claim if succeeds {
    result.id == id
      and result.plan == drafted(db, user, id)
      and result.teacher_id == db.drafts.row(id)?.owner
  }

  permit(user.role, :teach)
  if db.drafts.get(id) is some(stored) and read_draft(user, id, stored) is some(found) {
    return found
  }

  fail calls.not_found("That routine has been deleted, or is another teacher's.")
}

pub fn drafts(db: State, user: User) -> List<Draft> {
  claim succeeds == (user.role >= Role.teacher.rank())
  claim if succeeds { result == readable_drafts(db, user) }
  claim if succeeds {
    every found in result { found.plan == drafted(db, user, found.id) } and every id: Text {
      if drafted(db, user, id) is not none {
        any found in result { found.id == id }
      }
    }
  }

  permit(user.role, :teach)
  db.drafts.all().to_list().filter_map(((id, stored)) => read_draft(user, id, stored))
}

pub spec fn readable_drafts(db: State, user: User) -> List<Draft> {
  db.drafts.entries().filter_map(((id, stored)) => read_draft(user, id, stored))
}

// This is the only way to look inside a draft, as main.stet claims.
pub fn read_draft(user: User, id: Str, stored: Private<SavedDraft>) -> Draft? {
  claim (result is not none)
    == (user.role >= Role.head.rank()
      or (user.role >= Role.teacher.rank() and stored.owner == user.id))

  if not may_work_on(user, stored.owner) { return none }
  saved = try stored.read(private_rows.read_as(stored.owner))
  Draft { id, teacher_id: stored.owner, plan: saved.plan, edited_at: saved.edited_at }
}

// For claims, the plan in a draft. It's none if there's no such draft, or the user may not open it.
pub spec fn drafted(db: State, user: User, id: Str) -> Plan? {
  read_draft(user, id, try db.drafts.row(id))?.plan
}

pub fn may_work_on(user: User, teacher_id: Str) -> Bool {
  may(user.role, if teacher_id == user.id { :teach } else { :oversee })
}

// Everyone who is signed in may read a released routine.
pub fn release(db: State, _user: User, id: Str) -> Release {
  db.releases.get(id)
    else fail calls.not_found("That routine isn't released. Its teacher may have taken it back.")
}

pub fn releases(db: State, _user: User) -> List<(Text, Release)> { db.releases.all().to_list() }

// Only someone who may open the draft can see this, or tell whether there is one.
pub fn previous_release(db: State, user: User, id: Str) -> Release? {
  _ = draft(db, user, id)
  db.previous_releases.get(id)
}

// The ids of the released routines that the user has starred.
pub fn practice_list(db: State, user: User) -> List<Text> {
  claim result == starred_by(db, user)

  db.releases.all().keys().filter(id => db.stars.has((id, user.id)))
}

pub spec fn starred_by(db: State, user: User) -> List<Text> {
  db.releases.entries().map(row => row.0).filter(id => db.stars.row((id, user.id)) is not none)
}
