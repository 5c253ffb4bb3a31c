// Giving a routine to the students, taking it back, and going back to its previous release. A
// release is a copy of the draft, so the teacher can go on editing without the students seeing.
import calls { Seen }
import server/backend { Now, User }
import ../share/checks
import ../share/figures { Figure }
import ../share/plans { Plan }
import ../share/versions
import ./access
import ./drafts { OpenDraft }
import ./state { Release, State }

export mutation release(user: User, edit db: State, now: Now, seen: Seen<OpenDraft>) {
  spec shown = seen.value
  claim succeeds == (drafts.is_shown(old db, user, shown) and is_releasable(old db, shown.plan))

  // The students get just the plan that the teacher was looking at.
  claim if succeeds {
    db.releases.row(shown.id)?.plan == shown.plan
      and db.releases.differs_only_at(old db.releases, shown.id)
      and identical(db.drafts, old db.drafts)
      and identical(db.figures, old db.figures)
  }

  draft = drafts.unchanged(db, user, seen)
  check_releasable(db, draft.plan)
  db.publish(draft.id, draft.plan, now)
}

// This goes by the syllabus as it is now, whatever the teacher's screen showed.
pub fn check_releasable(db: State, plan: Plan, subject: Str = "This routine") {
  // The rules would all hold if every release were refused, so this says just when one isn't.
  claim succeeds == is_releasable(db, plan)

  if plan.entries.is_empty() {
    fail calls.invalid("Add a figure before you release this routine.")
  }

  if checks.problems(plan, db.figures_in(plan)).first() is some(problem) {
    fail calls.invalid("{subject} can't be released. {problem.message}")
  }
}

pub spec fn is_releasable(db: State, plan: Plan) -> Bool {
  db.can_be_danced(plan)
    and every entry in plan.entries { db.figures.row(entry.figure_id)?.withdrawal is none }
}

export mutation take_back(user: User, edit db: State, seen: Seen<OpenDraft>) {
  claim if succeeds {
    db.releases.row(seen.value.id) is none
      and db.releases.differs_only_at(old db.releases, seen.value.id)
      and identical(db.drafts, old db.drafts)
  }

  db.unpublish(drafts.unchanged(db, user, seen).id)
}

// Makes the draft what the students see again.
export mutation discard_changes(user: User, edit db: State, now: Now, seen: Seen<OpenDraft>) {
  claim if succeeds {
    access.drafted(db, user, seen.value.id) == seen.value.released
  }

  claim db.has_only_edited(old db, seen.value.id)

  draft = drafts.unchanged(db, user, seen)
  released = db.releases.get(draft.id) else fail calls.invalid("This routine isn't released.")
  db.save_draft(draft.id, draft.teacher_id, released.plan, now)
}

// What a teacher is asked about before going back. `danced` has the figure for each of the plan's
// entries, and `current_since` is the date of the release that it would replace. Nothing here is
// from the draft, so editing that doesn't stop them.
pub data PreviousRelease {
  id: Text,
  plan: Plan,
  danced: List<Figure>,
  released_at: Moment,
  current_since: Moment,
}

export query previous(user: User, db: State, id: Text) -> PreviousRelease {
  claim if succeeds { result.id == id and is_asked_about(db, user, result) }

  found = access.previous_release(db, user, id)
  current = db.releases.get(id) else fail calls.invalid(
    "This routine has been taken back, or was never released, so it has no previous release."
  )
  Release { plan, released_at } = found else fail calls.invalid(
    "This routine has no previous release. It may have been taken back and released again."
  )
  PreviousRelease {
    id,
    plan,
    danced: db.figures_in(plan),
    released_at,
    current_since: current.released_at,
  }
}

// The release and the previous one change places.
export mutation go_back(user: User, edit db: State, now: Now, seen: Seen<PreviousRelease>) {
  spec shown = seen.value
  claim succeeds == (is_asked_about(old db, user, shown) and is_releasable(old db, shown.plan))
  claim if fails { identical(db, old db) }

  // The students get just the version that the teacher was shown, and it's one that they had
  // before.
  claim if succeeds {
    db.releases.row(shown.id) == Release { plan: shown.plan, released_at: now }
      and db.are_figures_of(shown.plan, shown.danced)
      and (old db).previous_releases.row(shown.id)?.plan == shown.plan
  }

  // rules.stet only lets a version be remembered when a different one replaces it.
  claim if succeeds and (old db).releases.row(shown.id) is some(replaced) {
    db.previous_releases.row(shown.id) == replaced or versions.are_same(replaced.plan, shown.plan)
  }

  // No draft changes, and nor does a star, a figure or another routine.
  claim db.has_only_released(old db, shown.id)

  saved = previous(user, db, seen.value.id)
  if saved.current_since != seen.value.current_since {
    fail calls.invalid("This routine has been released again since you were asked. {look_again}")
  }

  // The syllabus may have changed in any way since students last had this version.
  check_releasable(db, saved.plan, subject: "This version")
  seen.check_unchanged(
    saved,
    message: "This version's figures have changed since you were asked. {look_again}",
  )
  db.publish(saved.id, saved.plan, now)
}

const look_again = "Cancel, and have another look."

// Whether the user may work on the routine, and would be shown just this if they were asked now.
spec fn is_asked_about(db: State, user: User, shown: PreviousRelease) -> Bool {
  access.drafted(db, user, shown.id) is not none
    and db.releases.row(shown.id)?.released_at == shown.current_since
    and db.previous_releases.row(shown.id)
      == Release { plan: shown.plan, released_at: shown.released_at }
    and db.are_figures_of(shown.plan, shown.danced)
}
