// The proof that every offer is accepted, and what the other proofs of mending.stet need.
part of mending

// Whichever of its offers a teacher picks for each loss, the server takes them, if there's room.
// `routines.describe` and `syllabus.list` claim that the page is sent such a `danced` and `listed`.
pub proof fn offers_are_enough(
  db: State,
  plan: Plan,
  danced: [Figure],
  listed: [Figure],
  losses: [Loss],
  choices: [Choice],
) {
  require db.are_figures_of(plan, danced) and db.is_syllabus(listed)
  require losses == suggestions.losses(plan, danced, listed)
  require choices.size == losses.size
  require every i in 0..losses.size {
    choices[i].entry_id == losses[i].entry_id
      and any option in losses[i].options { option.ids() == choices[i].figure_ids }
  }

  require plans.have_own_ids(plan.entries) and has_room(db, plan, choices)

  claim are_enough(db, plan, choices)

  prove every i in 0..losses.size {
    is_repair(db, plan, losses[i].position, choices[i].figure_ids)
  } by {
    prove every option in losses[i].options {
      is_repair(db, plan, losses[i].position, option.ids())
    } by {
      offer_is_repair(db, plan, danced, listed, losses[i].position, option)
    }
  }
}

proof fn offer_is_repair(
  db: State,
  plan: Plan,
  danced: [Figure],
  listed: [Figure],
  position: Int,
  option: Passage,
) {
  require db.are_figures_of(plan, danced) and db.is_syllabus(listed) and 0 <= position < danced.size
  require danced[position].withdrawal is not none
  require suggestions.is_repair(Repair { stretch: stretches.alone(position), passage: option }, danced, listed)

  claim is_repair(db, plan, position, option.ids())
}

proof fn repair_keeps_beats(db: State, plan: Plan, position: Size, added: [Entry]) {
  require position < plan.entries.size
  require is_repair(db, plan, position, added.map(it => it.figure_id))

  claim beats_in(db, plan.entries[..position] + added + plan.entries[position + 1..])
    == beats_in(db, plan.entries)
}

proof fn repair_keeps_other_cues(was: Plan, at: Size, added: [Entry], now: Plan, dropped: [Entry]) {
  require at < was.entries.size and added.size > 0
  require now.entries == was.entries[..at] + added + was.entries[at + 1..]
  require dropped.has(was.entries[at]) or added[0].cue == was.entries[at].cue

  claim dropped.has(added[0]) or keeps_other_cues(was, now, dropped)

  prove added == [added[0]] + added[1..]
}

// Whether `entries` could be released, and lead on to the plan's figure at `position`.
spec fn leads_up_to(db: State, entries: [Entry], plan: Plan, position: Int) -> Bool {
  (entries.size == 0) == (position == 0)
    and every entry in entries {
      db.figures.row(entry.figure_id) is some(figure)
        and figure.withdrawal is none
        and figure.dance == plan.dance
        and figure.details.pattern.level.grade <= plan.heading.level.grade
    }
    and every i in 1..entries.size {
      pattern_of(db, entries[i - 1])?.end == pattern_of(db, entries[i])?.start
    }
    and if entries.last() is some(last) and plan.entries.get(position) is some(next) {
      pattern_of(db, last)?.end == pattern_of(db, next)?.start
    }
}
