// A teacher's own copy of each routine. Every change to it is saved as it's made.
import calls { Edit, Seen }
import server/backend { Now, Tx, User }
import ../share/changes { Change }
import ../share/figures { Dance }
import ../share/plans { Cue, Entry, Heading, Plan, Title }
import ../share/versions { Status }
import ./access
import ./account
import ./state { State }
import ./summaries { Summary, summarize }

// `summary` is of the draft. A routine needs repair for as long as either that or its release uses
// a withdrawn figure.
pub data ListedDraft { summary: Summary, status: Status, needs_repair: Bool, edited_at: Moment }

export query list(user: User, db: State) -> List<ListedDraft> {
  claim every id: Text {
    if access.drafted(db, user, id) is not none {
      succeeds and any listed in result { listed.summary.id == id }
    }
  }

  claim if succeeds {
    every listed in result {
      listed.needs_repair
        == (db.uses_withdrawn(access.drafted(db, user, listed.summary.id))
          or db.uses_withdrawn(db.releases.row(listed.summary.id)?.plan))
    }
  }

  claim if succeeds {
    every listed in result {
      access.drafted(db, user, listed.summary.id) is some(plan)
        and listed.status == versions.status_of(plan, db.releases.row(listed.summary.id)?.plan)
    }
  }

  access.drafts(db, user).map(draft => {
    released = db.releases.get(draft.id)?.plan
    ListedDraft {
      summary: summarize(db, draft.id, draft.plan),
      status: versions.status_of(draft.plan, released),
      needs_repair: db.needs_repair(draft.plan)
        or (released is some(plan) and db.needs_repair(plan)),
      edited_at: draft.edited_at,
    }
  })
}

// `released` is what the students see, if they see anything. `released_at` tells one release of a
// plan from the next, so that a late Take back can't undo the newer one.
pub data OpenDraft {
  id: Text,
  teacher: Text,
  plan: Plan,
  released: Plan?,
  released_at: Moment?,
  has_previous: Bool = false,
}

fn describe(db: State, draft: access.Draft) -> OpenDraft {
  release = db.releases.get(draft.id)
  OpenDraft {
    id: draft.id,
    teacher: account.name_of(db, draft.teacher_id),
    plan: draft.plan,
    released: release?.plan,
    released_at: release?.released_at,
    has_previous: db.previous_releases.has(draft.id),
  }
}

// Returns the saved draft, unless it or its release has changed since the user saw them.
pub fn unchanged(db: State, user: User, seen: Seen<OpenDraft>) -> access.Draft {
  draft = access.draft(db, user, seen.value.id)
  seen.check_unchanged(describe(db, draft))
  draft
}

export query open(user: User, db: State, id: Text) -> OpenDraft {
  describe(db, access.draft(db, user, id))
}

// Whether the user would see just this, if they opened the draft now.
pub spec fn is_shown(db: State, user: User, shown: OpenDraft) -> Bool {
  db.drafts.row(shown.id) is some(stored)
    and access.read_draft(user, shown.id, stored) is some(draft)
    and describe(db, draft) == shown
}

// Returns the new routine's id.
export mutation start(
  user: User,
  edit db: State,
  edit tx: Tx,
  dance: Dance,
  heading: Heading,
) -> Text {
  access.permit(user.role, :teach)
  db.add_draft(edit tx, Plan { dance, heading })
}

// Gives the user a draft of their own that begins as any teacher's released routine.
export mutation start_from(user: User, edit db: State, edit tx: Tx, id: Text) -> Text {
  access.permit(user.role, :teach)
  var plan = access.release(db, user, id).plan
  if Title.of("{plan.heading.title} (copy)") is some(title) { plan.heading.title = title }
  db.add_draft(edit tx, plan)
}

export mutation arrange(user: User, edit db: State, now: Now, id: Text, change: Change) {
  spec was = access.drafted(old db, user, id)
  claim if succeeds {
    was is some(plan) and access.drafted(db, user, id) == change.applied_to(plan)
  }

  claim db.has_only_edited(old db, id)

  draft = access.draft(db, user, id)
  plan = change.applied_to(draft.plan)
  if not plan.entries.all(entry => db.figures.get(entry.figure_id)?.dance == plan.dance) {
    fail calls.invalid("That figure isn't on the {plan.dance.title} syllabus.")
  }

  db.save_draft(id, draft.teacher_id, plan, now)
}

// Returns the entry as it was saved, which is what Undo brings back. It's none if it had gone.
export mutation remove_entry(
  user: User,
  edit db: State,
  now: Now,
  id: Text,
  entry_id: Int,
) -> Entry? {
  spec was = access.drafted(old db, user, id)
  claim if succeeds {
    was is some(plan)
      and result == plan.entries.first_where(it => it.id == entry_id)
      and access.drafted(db, user, id) == Change.remove(entry_id).applied_to(plan)
  }

  claim db.has_only_edited(old db, id)

  entries = access.draft(db, user, id).plan.entries
  arrange(user, edit db, now, id, :remove(entry_id))
  entries.first_where(it => it.id == entry_id)
}

export mutation set_heading(
  user: User,
  edit db: State,
  now: Now,
  id: Text,
  change: Edit<Heading>,
) -> Heading {
  spec was = access.drafted(old db, user, id)
  claim if succeeds {
    was is some(plan)
      and result == change.over(plan.heading)
      and access.drafted(db, user, id) == Plan { ..plan, heading: result }
  }

  claim db.has_only_edited(old db, id)

  draft = access.draft(db, user, id)
  heading = change.over(draft.plan.heading)
  db.save_draft(id, draft.teacher_id, Plan { ..draft.plan, heading }, now)
  heading
}

export mutation set_cue(
  user: User,
  edit db: State,
  now: Now,
  id: Text,
  entry_id: Int,
  change: Edit<Cue>,
) -> Cue {
  spec was = access.drafted(old db, user, id)
  claim if succeeds {
    was is some(plan)
      and access.drafted(db, user, id) is some(saved)
      and differs_by_cue(saved, plan, entry_id, result)
      and plan.entries.first_where(it => it.id == entry_id) is some(entry)
      and result == change.over(entry.cue)
  }

  claim db.has_only_edited(old db, id)

  var draft = access.draft(db, user, id)
  position = draft.plan.entries.find_where(it => it.id == entry_id)
    else fail calls.invalid("That figure has been taken out of the routine.")
  cue = change.over(draft.plan.entries[position].cue)
  draft.plan.entries[position].cue = cue
  db.save_draft(id, draft.teacher_id, draft.plan, now)
  cue
}

spec fn differs_by_cue(saved: Plan, was: Plan, entry_id: Int, cue: Cue) -> Bool {
  at = was.entries.find_where(it => it.id == entry_id) else return false
  saved.dance == was.dance
    and saved.heading == was.heading
    and saved.entries
      == was.entries[..at] + [Entry { ..was.entries[at], cue }] + was.entries[at + 1..]
}

export mutation delete(user: User, edit db: State, seen: Seen<OpenDraft>) {
  claim if succeeds {
    db.drafts.row(seen.value.id) is none
      and db.drafts.differs_only_at(old db.drafts, seen.value.id)
      and db.releases.differs_only_at(old db.releases, seen.value.id)
  }

  id = unchanged(db, user, seen).id
  db.drafts.remove(id)
  db.unpublish(id)
  _ = db.stars.remove_range(:under(id))
}
