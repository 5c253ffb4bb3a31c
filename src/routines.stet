// The released routines, as everyone sees them.
import unicode
import server/backend { User }
import ../share/figures { Figure }
import ../share/plans { Plan }
import ./access
import ./account
import ./state { Release, State }
import ./summaries { Summary, summarize }

export query list(user: User, db: State) -> List<Summary> {
  claim succeeds and every id: Text {
    result.any(it => it.id == id) == (db.releases.row(id) is not none)
  }

  claim succeeds and every listed in result {
    listed.uses_withdrawn == db.uses_withdrawn(db.releases.row(listed.id)?.plan)
  }

  access.releases(db, user)
    .map(((id, release)) => summarize(db, id, release.plan))
    .sorted_by(it => (Int(it.dance), it.level.grade, unicode.lower(it.title)))
}

// `danced` has the figure for each of the plan's entries.
pub data Routine {
  key id: Text,
  teacher: Text,
  released_at: Moment,
  plan: Plan,
  danced: List<Figure>,
  may_edit: Bool,
}

pub fn describe(db: State, user: User, id: Str, release: Release) -> Routine {
  claim result.plan == release.plan and db.are_figures_of(result.plan, result.danced)

  teacher_id = db.teacher_of(id)
  Routine {
    id,
    teacher: account.name_of(db, teacher_id),
    released_at: release.released_at,
    plan: release.plan,
    danced: db.figures_in(release.plan),
    may_edit: access.may_work_on(user, teacher_id),
  }
}

export query open(user: User, db: State, id: Text) -> Routine {
  claim succeeds == (db.releases.row(id) is not none)
  claim if succeeds {
    result.plan == db.releases.row(id)?.plan and db.are_figures_of(result.plan, result.danced)
  }

  describe(db, user, id, access.release(db, user, id))
}
