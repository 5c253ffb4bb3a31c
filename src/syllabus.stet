// The list of figures that the school teaches.
import unicode
import server/backend { User }
import ../share/figures { Figure }
import ./access
import ./state { State }

// Gives the easiest figures first, and those of one level by name.
export query list(user: User, db: State) -> List<Figure> {
  access.syllabus(db, user)
    .sorted_by(figure => (figure.pattern.level.grade, unicode.lower(figure.name)))
}
