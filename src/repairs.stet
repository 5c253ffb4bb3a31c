// The routines that use a withdrawn figure, and repairing them.
import calls { Seen }
import server/backend { Now, User }
import ../share/figures { Figure }
import ../share/plans { Plan }
import ../share/suggestions
import ./access
import ./releases
import ./routines { Routine }
import ./state { State }
import ./summaries { Summary, summarize }

// A routine is only among `drafts` if its release, if any, needs no repair.
pub data Flagged { released: List<Routine> = [], drafts: List<Summary> = [] }

export query list(user: User, db: State) -> Flagged {
  claim succeeds == access.may(user.role, :teach)
  claim if succeeds {
    every id: Text {
      result.released.any(it => it.id == id) == is_release_flagged(db, user, id)
        and result.drafts.any(it => it.id == id) == is_draft_flagged(db, user, id)
    }
  }

  gather(access.drafts(db, user).map(draft => flag_for(db, user, draft)))
}

type Flag = in_release(Routine) | in_draft(Summary) | clear

fn flag_for(db: State, user: User, draft: access.Draft) -> Flag {
  if db.releases.get(draft.id) is some(release) and db.needs_repair(release.plan) {
    :in_release(routines.describe(db, user, draft.id, release))
  } else if db.needs_repair(draft.plan) {
    :in_draft(summarize(db, draft.id, draft.plan))
  } else {
    :clear
  }
}

fn gather(take flags: List<Flag>) -> Flagged {
  claim every routine: Routine {
    result.released.has(routine) == flags.has(:in_release(routine))
  }

  claim every summary: Summary { result.drafts.has(summary) == flags.has(:in_draft(summary)) }

  var flagged = Flagged {}
  for flag in take flags {
    match take flag {
      :in_release(routine) => flagged.released.push(routine)
      :in_draft(summary) => flagged.drafts.push(summary)
      :clear => {}
    }
  }

  flagged
}

spec fn is_release_flagged(db: State, user: User, id: Str) -> Bool {
  access.drafted(db, user, id) is not none and db.uses_withdrawn(db.releases.row(id)?.plan)
}

spec fn is_draft_flagged(db: State, user: User, id: Str) -> Bool {
  db.uses_withdrawn(access.drafted(db, user, id)) and not is_release_flagged(db, user, id)
}

export query count(user: User, db: State) -> Int {
  flagged = list(user, db)
  flagged.released.size + flagged.drafts.size
}

// The titles of the released routines that use a figure, by whether anything could replace it.
pub data Impact { repairable: List<Text> = [], stuck: List<Text> = [] }

// Tells a head teacher what withdrawing this figure would do.
export query impact(user: User, db: State, figure_id: Text) -> Impact {
  access.permit(user.role, :keep_syllabus)
  others = access.syllabus(db, user).filter(it => it.id != figure_id)
  var found = Impact {}
  for (_, release) in access.releases(db, user) {
    if not release.plan.has_figure(figure_id) { continue }
    if can_do_without(db.figures_in(release.plan), figure_id, others) {
      found.repairable.push(release.plan.heading.title)
    } else {
      found.stuck.push(release.plan.heading.title)
    }
  }

  found
}

fn can_do_without(danced: [Figure], figure_id: Str, others: [Figure]) -> Bool {
  for position, figure in danced {
    if figure.id == figure_id and suggestions.repairs(danced, position, others).is_empty() {
      return false
    }
  }

  true
}

// The figures that a teacher has chosen to put in place of an entry.
pub data Choice { entry_id: Int, figure_ids: List<Text> }

// Repairs what the students see, without releasing any other edits that are in the draft. It takes
// a choice for every withdrawn figure, since a release can't have one.
export mutation apply(
  user: User,
  edit db: State,
  now: Now,
  seen: Seen<Routine>,
  choices: List<Choice>,
) {
  id = seen.value.id
  var draft = access.draft(db, user, id)
  release = access.release(db, user, id)
  seen.check_unchanged(routines.describe(db, user, id, release))

  syllabus = access.syllabus(db, user)
  var plan = copy release.plan
  for choice in choices {
    added = plans.new_entries(choice.figure_ids)
    if not is_suggested(db, plan, choice, syllabus) {
      fail calls.invalid(
        "That repair doesn't fit. The syllabus may have just changed, so choose again."
      )
    }

    plan = plan.changed(:replace(choice.entry_id, added))

    // The draft gets the same repair, unless the teacher's edits have made that wrong for it.
    has_room = draft.plan.entries.size - 1 + added.size <= plans.max_entries
    if has_room and is_suggested(db, draft.plan, choice, syllabus) {
      draft.plan = draft.plan.changed(:replace(choice.entry_id, added))
    }
  }

  releases.check_releasable(db, plan)
  db.publish(id, plan, now)
  db.save_draft(id, draft.teacher_id, draft.plan, now)
}

fn is_suggested(db: State, plan: Plan, choice: Choice, syllabus: [Figure]) -> Bool {
  position = plan.entries.find_where(it => it.id == choice.entry_id) else return false
  danced = db.figures_in(plan)
  danced[position].is_withdrawn()
    and suggestions.repairs(danced, position, syllabus).any(it => it.ids() == choice.figure_ids)
}
