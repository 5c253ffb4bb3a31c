// The routines that use a withdrawn figure, and repairing them.
import calls { Seen }
import server/backend { Now, User }
import ../share/cues
import ../share/figures { Figure, Withdrawal }
import ../share/picks { Choice }
import ./access
import ./mending
import ./outlook
import ./releases
import ./routines { Routine }
import ./state { State }
import ./summaries { Summary, summarize }

// A routine is only among `drafts` if its release, if any, needs no repair.
pub data Flagged { released: List<Routine> = [], drafts: List<Summary> = [] }

export query list(user: User, db: State) -> Flagged {
  claim succeeds == access.may(user.role, :teach)
  claim if succeeds {
    every id: Text {
      result.released.any(it => it.id == id) == is_release_flagged(db, user, id)
        and result.drafts.any(it => it.id == id) == is_draft_flagged(db, user, id)
    }
  }

  flags = access.drafts(db, user).map(draft => flag_for(db, user, draft))

  // Without these steps, the proof takes a long search.
  prove every id: Text {
    is_release_flagged(db, user, id)
      == any flag in flags { flag is :in_release(it) and it.id == id }
  }

  prove every id: Text {
    is_draft_flagged(db, user, id) == any flag in flags { flag is :in_draft(it) and it.id == id }
  }

  gather(flags)
}

type Flag = in_release(Routine) | in_draft(Summary) | clear

fn flag_for(db: State, user: User, draft: access.Draft) -> Flag {
  if db.releases.get(draft.id) is some(release) and db.needs_repair(release.plan) {
    :in_release(routines.describe(db, user, draft.id, release))
  } else if db.needs_repair(draft.plan) {
    :in_draft(summarize(db, draft.id, draft.plan))
  } else {
    :clear
  }
}

fn gather(take flags: List<Flag>) -> Flagged {
  claim every routine: Routine {
    result.released.has(routine) == flags.has(:in_release(routine))
  }

  claim every summary: Summary { result.drafts.has(summary) == flags.has(:in_draft(summary)) }

  var flagged = Flagged {}
  for flag in take flags {
    match take flag {
      :in_release(routine) => flagged.released.push(routine)
      :in_draft(summary) => flagged.drafts.push(summary)
      :clear => {}
    }
  }

  flagged
}

spec fn is_release_flagged(db: State, user: User, id: Str) -> Bool {
  access.drafted(db, user, id) is not none and db.uses_withdrawn(db.releases.row(id)?.plan)
}

spec fn is_draft_flagged(db: State, user: User, id: Str) -> Bool {
  db.uses_withdrawn(access.drafted(db, user, id)) and not is_release_flagged(db, user, id)
}

export query count(user: User, db: State) -> Int {
  flagged = list(user, db)
  flagged.released.size + flagged.drafts.size
}

// The titles of the released routines that use a figure, by how they could be repaired without it.
pub data Impact { alone: List<Text> = [], wider: List<Text> = [], stuck: List<Text> = [] }

// Tells a head teacher what withdrawing this figure would do.
export query impact(user: User, db: State, figure_id: Text) -> Impact {
  access.permit(user.role, :keep_syllabus)
  listed = with_withdrawal(access.syllabus(db, user), figure_id)
  var found = Impact {}
  for (_, release) in access.releases(db, user) {
    if not release.plan.has_figure(figure_id) { continue }
    title = release.plan.heading.title
    match outlook.outlook_for(with_withdrawal(db.figures_in(release.plan), figure_id), listed) {
      :alone => found.alone.push(title)
      :wider => found.wider.push(title)
      :stuck => found.stuck.push(title)
    }
  }

  found
}

// The figures as they'd be once this one is withdrawn. When and why make no difference here.
fn with_withdrawal(listed: [Figure], figure_id: Str) -> List<Figure> {
  withdrawal = Withdrawal { at: Moment.epoch(), reason: "" }
  listed.map(it => if it.id == figure_id { Figure { ..it, withdrawal } } else { it })
}

// Repairs what the students see, without releasing any other edits that are in the draft. The
// choices have to settle every withdrawn figure, since a release can't have one.
export mutation apply(
  user: User,
  edit db: State,
  now: Now,
  seen: Seen<Routine>,
  choices: List<Choice>,
) {
  spec shown = seen.value
  spec in_order = mending.in_order(choices)
  spec replaced = mending.replaced_by(shown.plan, in_order)
  spec dropped_cues = mending.all_dropped_cues(shown.plan, in_order)

  // What's saved is the routine that was shown, with just the chosen repairs.
  claim if succeeds {
    (old db).releases.row(shown.id)?.plan == shown.plan
      and db.releases.row(shown.id) is some(saved)
      and mending.is_mended(old db, shown.plan, shown.danced, in_order, saved.plan)
      and mending.does_no_harm(old db, replaced, dropped_cues, shown.plan, saved.plan)
  }

  claim if succeeds {
    access.drafted(old db, user, shown.id) is some(was)
      and access.drafted(db, user, shown.id) is some(saved)
      and mending.does_no_harm(old db, replaced, dropped_cues, was, saved)
  }

  // Students see no cue that wasn't released.
  claim if succeeds {
    db.releases.row(shown.id) is some(saved)
      and cues.has_only_cues_of(saved.plan.entries, shown.plan.entries)
  }

  claim if succeeds {
    identical(db.figures, old db.figures)
      and db.releases.differs_only_at(old db.releases, shown.id)
      and db.drafts.differs_only_at(old db.drafts, shown.id)
  }

  // This says just when a repair is accepted. rules.stet proves that every release can be danced.
  claim if (old db).can_be_danced(shown.plan) {
    succeeds
      == (may_repair(old db, user, shown)
        and mending.are_enough(old db, shown.plan, shown.danced, in_order))
  }

  id = seen.value.id
  draft = access.draft(db, user, id)
  release = access.release(db, user, id)
  routine = routines.describe(db, user, id, release)
  seen.check_unchanged(routine)

  mended = mending.mend_release(db, routine.plan, routine.danced, mending.in_order(choices))
  releases.check_releasable(db, mended.plan)
  drafted = mending.mend_draft(db, draft.plan, mended.replacements)
  db.publish(id, mended.plan, now)
  db.save_draft(id, draft.teacher_id, drafted, now)
}

// Whether the user may work on the routine, and would see just this if they opened it now.
spec fn may_repair(db: State, user: User, shown: Routine) -> Bool {
  access.drafted(db, user, shown.id) is not none
    and db.releases.row(shown.id) is some(release)
    and routines.describe(db, user, shown.id, release) == shown
}
