// The rules that every change to the saved data has to follow.
part of state

pub State is saved_state.Stored {
  keeps_members = true
  keeps_jobs = true
  staff_role = Role.teacher.rank()  // The lowest rank for an export that takes `Staff`.

  // This runs after every change, whichever mutation or job made it. If a rule is broken,
  // nothing is saved.
  fn rules(before: State, after: State, edit tx: saved_state.Tx) {
    State { names, figures, drafts, releases, stars, invitations, previous_releases } = after

    only_own_name = names.all_changes(before.names, (member_id, _, _) => member_id == tx.user_id)
    tx.guard_rule(
      "only a teacher can set someone else's name",
      only_own_name or tx.role >= Role.teacher.rank(),
    )

    // Inviting someone gives them a role too.
    are_recorded = tx.members.new_roles().all(given => {
      not is_invited(tx, given.id)
        or invitations.get(given.id) == SavedInvitation { sender_id: tx.user_id, rank: given.role }
    })

    tx.guard_rule("an invitation belongs to whoever gives it its role", are_recorded)

    senders_stay = invitations.all_changes(before.invitations, (id, _, invitation) => {
      if is_invited(tx, id) {
        tx.members.new_roles().any(it => it.id == id)
      } else {
        invitation is none
      }
    })

    tx.guard_rule("an invitation otherwise keeps its sender while it's waiting", senders_stay)

    // Someone who is accepting an invitation is the user of that change.
    is_welcome = if before.invitations.get(tx.user_id) is some(invitation) {
      tx.members.get(invitation.sender_id) is some(sender)
        and not sender.disabled
        and invitation.could_come_from(sender.role)
    } else {
      true
    }

    tx.guard_rule("an invitation only works while its sender could send it", is_welcome)

    is_head = tx.role >= Role.head.rank()
    kept_syllabus = tx.keeps_rule(
      "only a head teacher changes the syllabus",
      figures.all_changes(before.figures, (_, _, _) => is_head),
    )
    proved require kept_syllabus

    figures_stay = figures.all_changes(before.figures, (_, old_figure, new_figure) => {
      old_figure is none or new_figure?.dance == old_figure?.dance
    })

    kept_figures =
      tx.keeps_rule("a figure is never deleted, or moved to another dance", figures_stay)
    proved require kept_figures

    own_drafts = drafts.all_changes(before.drafts, (_, old_draft, new_draft) => {
      may_change(tx, old_draft?.owner) and may_change(tx, new_draft?.owner)
    })

    kept_drafts = tx.keeps_rule("only its teacher or a head teacher changes a draft", own_drafts)
    proved require kept_drafts

    teachers_stay = drafts.all_changes(before.drafts, (_, old_draft, new_draft) => {
      old_draft is none or new_draft is none or new_draft?.owner == old_draft?.owner
    })

    kept_teachers = tx.keeps_rule("a routine keeps its teacher", teachers_stay)
    proved require kept_teachers

    own_releases = releases.all_changes(before.releases, (id, _, _) => {
      may_change(tx, before.drafts.get(id)?.owner) and may_change(tx, drafts.get(id)?.owner)
    })

    kept_releases =
      tx.keeps_rule("only its teacher or a head teacher changes a release", own_releases)
    proved require kept_releases

    // A release that's left alone may have a withdrawn figure, until it's repaired.
    are_taught = releases.all_changes(before.releases, (_, _, new_release) => {
      release = new_release else return true
      release.plan.entries.all(
        entry => figures.get(entry.figure_id) is some(figure) and figure.withdrawal is none
      )
    })

    kept_taught = tx.keeps_rule("nobody releases a withdrawn figure", are_taught)
    proved require kept_taught

    // A repair names an entry by its id, so it couldn't tell two with the same id apart.
    are_in_shape = releases.all_new_values(
      before.releases,
      release => release.plan.entries,
      entries => {
        entries.size <= plans.max_entries and Set.of(entries.map(it => it.id)).size == entries.size
      },
    )
    tx.guard_rule("a release has up to 100 entries, each with its own id", are_in_shape)

    // So a previous release is never something that students didn't see.
    are_remembered = releases.all_changes(
      before.releases,
      (id, _, _) => has_right_previous(before, after, id),
    )
      and previous_releases.all_changes(
        before.previous_releases,
        (id, _, _) => has_right_previous(before, after, id),
      )

    kept_previous =
      tx.keeps_rule("a previous release is the last version that was replaced", are_remembered)
    proved require kept_previous

    own_stars = stars.all_changes(before.stars, ((routine_id, user_id), _, star) => {
      user_id == tx.user_id or (star is none and not drafts.has(routine_id))
    })

    kept_stars = tx.keeps_rule("someone else's star only goes when its routine does", own_stars)
    proved require kept_stars
  }

  // These hold of all the rows, so a new build also tests them on those that it starts with.
  fn invariants(before: State, after: State, edit checks: saved_state.Checks) {
    are_sound = after.releases.all_new_values(
      before.releases,
      release => release.plan,
      plan => after.is_sound(plan),
    )
    kept_sound =
      checks.keeps_rule("a released routine joins up, and suits its dance and level", are_sound)
    proved require kept_sound

    patterns_stay = after.figures.all_changes(before.figures, (id, old_figure, new_figure) => {
      was = old_figure else return true
      (new_figure?.details.pattern == was.details.pattern and new_figure?.dance == was.dance)
        or not after.is_in_a_release(id)
    })

    kept_patterns = checks.keeps_rule("a released figure keeps its pattern", patterns_stay)
    proved require kept_patterns

    has_draft = after.releases.all_changes(
      before.releases,
      (id, _, release) => release is none or after.drafts.has(id),
    )
      and after.drafts.all_changes(
        before.drafts,
        (id, _, draft) => draft is not none or not after.releases.has(id),
      )
    kept_has_draft = checks.keeps_rule("every release has a draft", has_draft)
    proved require kept_has_draft

    // Those rules are enough to keep every release sound, whatever else changes.
    proved require if before.is_valid() and checks.have_passed() { after.is_valid() }
  }
}

fn is_invited(tx: saved_state.Tx, id: Str) -> Bool { tx.members.get(id)?.invited == true }

// This is written apart from access.stet on purpose, so that each is a check on the other.
pub fn SavedInvitation.could_come_from(self, sender_rank: Int) -> Bool {
  sender_rank >= Role.head.rank()
    or (sender_rank >= Role.teacher.rank() and @rank == Role.student.rank())
}

// `teacher_id` is none for a row that doesn't exist yet, or no longer does.
fn may_change(tx: saved_state.Tx, teacher_id: Str?) -> Bool {
  teacher_id is none
    or tx.role >= Role.head.rank()
    or (tx.role >= Role.teacher.rank() and teacher_id == tx.user_id)
}

fn has_right_previous(before: State, after: State, id: Str) -> Bool {
  previous = after.previous_releases.get(id)
  release = after.releases.get(id) else return previous is none
  if before.releases.get(id) is some(replaced)
      and not versions.are_same(replaced.plan, release.plan) {
    return previous == replaced
  }

  previous == before.previous_releases.get(id)
}

// This is written apart from share/checks.stet on purpose, so that each is a check on the other.
fn State.is_sound(self, plan: Plan) -> Bool {
  claim result == @can_be_danced(plan)

  var last_end: Stance? = none
  for done, entry in plan.entries {
    invariant every i in 0..done { @fits_at(plan, i) }
    invariant if done == 0 {
      last_end is none
    } else {
      last_end is not none
        and last_end == @figures.row(plan.entries[done - 1].figure_id)?.details.pattern.end
    }

    figure = @figures.get(entry.figure_id) else return false
    Pattern { level, start, end, .. } = figure.details.pattern
    if figure.dance != plan.dance or level.grade > plan.heading.level.grade { return false }
    if last_end is not none and last_end != start { return false }
    last_end = end
  }

  not plan.entries.is_empty()
}

// What has to be true of every released routine.
pub spec fn State.can_be_danced(self, plan: Plan) -> Bool {
  plan.entries.size > 0 and every i in 0..plan.entries.size { @fits_at(plan, i) }
}

pub spec fn State.fits_at(self, plan: Plan, i: Int) -> Bool {
  require 0 <= i < plan.entries.size

  @figures.row(plan.entries[i].figure_id) is some(figure)
    and figure.dance == plan.dance
    and figure.details.pattern.level.grade <= plan.heading.level.grade
    and (i == 0
      or @figures.row(plan.entries[i - 1].figure_id)?.details.pattern.end
        == figure.details.pattern.start)
}

spec fn State.is_valid(self) -> Bool {
  every id: Text {
    if @releases.row(id) is some(release) { @can_be_danced(release.plan) }
  }
}

pub proof fn new_state_is_valid() { claim State {}.is_valid() }
