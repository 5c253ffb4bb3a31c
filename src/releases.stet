// Giving a routine to the students, and taking it back. A release is a copy of the draft, so the
// teacher can go on editing without the students seeing.
import calls { Seen }
import server/backend { Now, User }
import ../share/checks
import ../share/plans { Plan }
import ./drafts { OpenDraft }
import ./state { Release, State }

export mutation release(user: User, edit db: State, now: Now, seen: Seen<OpenDraft>) {
  draft = drafts.unchanged(db, user, seen)
  check_releasable(db, draft.plan)
  db.releases.put(draft.id, Release { plan: draft.plan, released_at: now })
}

// This goes by the syllabus as it is now, whatever the teacher's screen showed.
pub fn check_releasable(db: State, plan: Plan) {
  // The rules would all hold if every release were refused, so this says just when one isn't.
  claim succeeds
    == (db.can_be_danced(plan)
      and every entry in plan.entries { db.figures.row(entry.figure_id)?.withdrawal is none })

  if plan.entries.is_empty() {
    fail calls.invalid("Add a figure before you release this routine.")
  }

  if checks.problems(plan, db.figures_in(plan)).first() is some(problem) {
    fail calls.invalid("This routine can't be released. {problem.message}")
  }
}

export mutation take_back(user: User, edit db: State, seen: Seen<OpenDraft>) {
  db.releases.remove(drafts.unchanged(db, user, seen).id)
}

// Makes the draft what the students see again.
export mutation discard_changes(user: User, edit db: State, now: Now, seen: Seen<OpenDraft>) {
  draft = drafts.unchanged(db, user, seen)
  released = db.releases.get(draft.id) else fail calls.invalid("This routine isn't released.")
  db.save_draft(draft.id, draft.teacher_id, released.plan, now)
}
