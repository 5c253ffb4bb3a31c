// Who may see and do what. Queries and mutations get their rows from these functions, and don't
// test the user themselves.
import server/backend { User }
import ../share/figures { Figure }
import ./state { State }

// Everyone who is signed in may read the syllabus.
pub fn syllabus(db: State, _user: User) -> List<Figure> {
  db.figures.all().map(row => row.value().with_id(row.key()))
}
