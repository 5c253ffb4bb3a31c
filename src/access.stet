// Who may see and do what. Queries and mutations get their rows from these functions, and don't
// test the user themselves.
import calls
import server/backend { User }
import ../share/figures { Figure }
import ./roles { Role }
import ./state { SavedFigure, State }

pub type Ability = teach | keep_syllabus | give_roles

pub fn may(rank: Int, ability: Ability) -> Bool {
  match ability {
    :teach => rank >= Role.teacher.rank()
    :keep_syllabus | :give_roles => rank >= Role.head.rank()
  }
}

table refusal(ability: Ability) -> Str {
  :teach         => "Only a teacher can work on routines."
  :keep_syllabus => "Only a head teacher can change the syllabus."
  :give_roles    => "Only a head teacher can give out roles."
}

pub fn permit(rank: Int, ability: Ability) {
  if not may(rank, ability) { fail calls.forbidden(refusal(ability)) }
}

// Everyone who is signed in may read the syllabus.
pub fn syllabus(db: State, _user: User) -> List<Figure> {
  db.figures.all().map(row => row.value().with_id(row.key()))
}

pub fn figure_to_change(db: State, user: User, id: Str) -> SavedFigure {
  permit(user.role, :keep_syllabus)
  db.figures.get(id) else fail calls.not_found("There's no such figure.")
}
