// The list of figures that the school teaches.
import calls { Edit, Seen }
import unicode
import server/backend { Tx, User }
import ../share/figures { Dance, Details, Figure, Note, Withdrawal }
import ../share/plans { Plan }
import ./access
import ./roles { Role }
import ./state { SavedFigure, State }
import ./summaries { Summary, summarize }

export query list(user: User, db: State) -> List<Figure> {
  claim succeeds and db.is_syllabus(result)

  in_order(access.syllabus(db, user))
}

// Gives the easiest figures first, and those of one level by name.
fn in_order(listed: [Figure]) -> List<Figure> {
  listed.sorted_by(figure => (figure.pattern.level.grade, unicode.lower(figure.name)))
}

// `before` and `after` are the figures that join up with this one and are still taught.
// `routines` are the released ones that use it.
pub data Profile {
  figure: Figure,
  before: List<Figure>,
  after: List<Figure>,
  routines: List<Summary>,
}

export query profile(user: User, db: State, id: Text) -> Profile {
  listed = access.syllabus(db, user)
  figure =
    listed.first_where(it => it.id == id) else fail calls.not_found("There's no such figure.")
  taught = in_order(listed.filter(it => it.dance == figure.dance and not it.is_withdrawn()))
  Profile {
    figure,
    before: taught.filter(it => figure.can_follow(it)),
    after: taught.filter(it => it.can_follow(figure)),
    routines: access.releases(db, user)
      .filter(((_, release)) => release.plan.has_figure(id))
      .map(((routine_id, release)) => summarize(db, routine_id, release.plan)),
  }
}

// Returns the new figure's id.
export mutation add(
  user: User,
  edit db: State,
  edit tx: Tx,
  dance: Dance,
  details: Details,
) -> Text {
  claim if succeeds {
    db.has_only_saved(old db, result, SavedFigure { dance, details })
  }

  access.permit(user.role, :keep_syllabus)
  id = tx.new_id()
  check_name_is_free(db, id, dance, details.name)
  db.figures.insert(id, SavedFigure { dance, details })
  id
}

export mutation correct(user: User, edit db: State, id: Text, change: Edit<Details>) -> Details {
  // In particular, correcting a withdrawn figure doesn't bring it back.
  claim if succeeds {
    (old db).figures.row(id) is some(was)
      and result == change.over(was.details)
      and db.has_only_saved(old db, id, SavedFigure { ..was, details: result })
  }

  saved = access.figure_to_change(db, user, id)
  details = change.over(saved.details)
  check_name_is_free(db, id, saved.dance, details.name)
  if details.pattern != saved.details.pattern and db.is_in_a_release(id) {
    fail calls.invalid(
      "A released routine uses this figure, so its level, beats, feet and holds can't change. Withdraw it and add the new version under another name, or have the routine taken back."
    )
  }

  db.figures.put(id, SavedFigure { ..saved, details })
  details
}

fn check_name_is_free(db: State, id: Str, dance: Dance, name: Str) {
  (other_id, other) = db.figures.find(it => it.name, state.name_key(dance, name)) else return
  if other_id == id { return }
  advice = if other.withdrawal is none {
    ""
  } else {
    " It was withdrawn, and you can reinstate it."
  }

  fail calls.invalid("The {dance.title} already has a figure of that name.{advice}", field: "name")
}

export mutation withdraw(
  user: User,
  edit db: State,
  edit tx: Tx,
  seen: Seen<Figure>,
  reason: Note,
) {
  spec shown = seen.value
  claim succeeds
    == (user.role >= Role.head.rank()
      and (old db).figure(shown.id) == shown
      and shown.withdrawal is none)

  // Every routine that has the figure now needs repair, and no other's flag changes.
  claim if succeeds {
    every plan: Plan {
      db.uses_withdrawn(plan)
        == ((old db).uses_withdrawn(plan)
          or any entry in plan.entries { entry.figure_id == seen.value.id })
    }
  }

  saved = unchanged_figure(db, user, seen)
  if saved.withdrawal is not none {
    fail calls.invalid("That figure has already been withdrawn.")
  }

  db.figures.put(seen.value.id, SavedFigure {
    ..saved,
    withdrawal: Withdrawal { at: tx.now, reason },
  })
}

export mutation reinstate(user: User, edit db: State, seen: Seen<Figure>) {
  claim if succeeds {
    (old db).figures.row(seen.value.id) is some(was)
      and db.has_only_saved(old db, seen.value.id, SavedFigure { ..was, withdrawal: none })
  }

  saved = unchanged_figure(db, user, seen)
  db.figures.put(seen.value.id, SavedFigure { ..saved, withdrawal: none })
}

fn unchanged_figure(db: State, user: User, seen: Seen<Figure>) -> SavedFigure {
  saved = access.figure_to_change(db, user, seen.value.id)
  seen.check_unchanged(saved.with_id(seen.value.id))
  saved
}
