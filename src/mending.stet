// Putting the repairs that a teacher has chosen into a routine.
part mending_proofs

import calls
import ../share/cues { Handover }
import ../share/figures { Figure, Pattern }
import ../share/gaps { Passage }
import ../share/plans { Entry, Plan }
import ../share/stretches { Repair }
import ../share/suggestions { Loss }
import ../share/vacancies { Vacancy }
import ./releases
import ./repairs { Choice }
import ./state { State }

pub data Replacement { entry_id: Int, added: List<Entry> }

// `dropped` has the released entries whose cues the teacher didn't keep.
pub data Mended { plan: Plan, replacements: List<Replacement>, dropped: List<Entry> }

// Each choice is judged against the routine as it was, since that's what it was offered for.
pub fn mend_release(db: State, plan: Plan, choices: [Choice]) -> Mended {
  claim succeeds == are_enough(db, plan, choices)
  claim if succeeds { is_mended(db, plan, choices, result.plan) }
  claim if succeeds { does_no_harm(db, plan, result.plan) }
  claim if succeeds {
    result.dropped == plan.entries.filter(it => drops_cue(it, choices))
      and plans.keeps_cues(without(plan.entries, result.dropped), result.plan.entries)
      and plans.keeps_cues(result.plan.entries, plan.entries)
      and have_new_ids(result.replacements, result.dropped)
  }

  claim if succeeds and db.can_be_danced(plan) { releases.is_releasable(db, result.plan) }

  danced = db.figures_in(plan)
  dropped = plan.entries.filter(it => drops_cue(it, choices))
  var entries = List<Entry>(), replacements = List<Replacement>(), taken = copy plan.entries
  for position, entry in plan.entries {
    invariant every i in 0..position { is_settled(db, plan, i, choices) }
    invariant replacements.size
      == plan.entries[..position].count(it => db.is_withdrawn(it.figure_id))
    invariant entries.map(line_of)
      == plan.entries[..position].flat_map(it => lines_for(db, it, choices))
    invariant have_new_ids(replacements, plan.entries)
    invariant plans.keeps_cues(without(plan.entries[..position], dropped), entries)
    invariant plans.keeps_cues(entries, plan.entries[..position])
    invariant beats_in(db, entries) == beats_in(db, plan.entries[..position])
    invariant every i in 0..position {
      db.is_withdrawn(plan.entries[i].figure_id) or entries.has(plan.entries[i])
    }

    invariant if plans.have_own_ids(plan.entries) {
      plans.have_own_ids(entries)
        and every i in position..plan.entries.size { not plans.has_id(entries, plan.entries[i].id) }
    }

    invariant every it in plan.entries + entries { plans.has_id(taken, it.id) }
    invariant if db.can_be_danced(plan) { leads_up_to(db, entries, plan, position) }

    if not danced[position].is_withdrawn() {
      entries.push(entry)
      continue
    }

    choice = choices.first_where(it => it.entry_id == entry.id)
      else fail misfit("{danced[position].name} has been withdrawn, and needs a replacement.")
    if not is_suggested(db, plan, position, choice.figure_ids) {
      fail misfit("The syllabus may have just changed, so choose again.")
    }

    added = plans.new_entries(choice.figure_ids, beside: taken)
    taken.extend(added)
    entries.extend(plans.with_cue(added, if choice.keeps_cue { entry.cue } else { "" }))
    replacements.push(Replacement { entry_id: entry.id, added })
  }

  if replacements.size != choices.size { fail misfit("Choose just one for each withdrawn figure.") }
  plans.check_size(entries.size)
  Mended { plan: Plan { ..plan, entries }, replacements, dropped }
}

fn drops_cue(entry: Entry, choices: [Choice]) -> Bool {
  choices.any(it => it.entry_id == entry.id and not it.keeps_cue)
}

fn misfit(advice: Str) -> calls.CallError { calls.invalid("That repair doesn't fit. {advice}") }

// The draft gets each repair too, unless the teacher's edits have made it wrong or left no room.
// Its own cue moves to the new figures, unless the entry is still just like one of the `dropped`.
pub fn mend_draft(db: State, plan: Plan, replacements: [Replacement], dropped: [Entry]) -> Plan {
  claim does_no_harm(db, plan, result)
  claim if have_new_ids(replacements, dropped) {
    plans.keeps_cues(without(plan.entries, dropped), result.entries)
  }

  var mended = copy plan
  for replacement in replacements {
    invariant does_no_harm(db, plan, mended)
    invariant if have_new_ids(replacements, dropped) { keeps_other_cues(plan, mended, dropped) }

    mended = try_replacing(db, mended, replacement, dropped) else continue
  }

  mended
}

fn try_replacing(db: State, plan: Plan, replacement: Replacement, dropped: [Entry]) -> Plan? {
  claim if result is some(mended) { does_no_harm(db, plan, mended) }
  claim if result is some(mended) and have_new_ids([replacement], dropped) {
    keeps_other_cues(plan, mended, dropped)
  }

  Replacement { entry_id, added } = replacement
  position = try plan.entries.find_where(it => it.id == entry_id)
  if not is_suggested(db, plan, position, added.map(it => it.figure_id)) { return none }

  var mended = plan.changed(:replace([Handover { id: entry_id, heir: 0 }], added)) catch _ { return none }
  if dropped.has(plan.entries[position]) { mended.entries[position].cue = "" }

  spec cued = plans.with_cue(added, mended.entries[position].cue)
  prove mended.entries == plan.entries[..position] + cued + plan.entries[position + 1..]
  proof repair_keeps_beats(db, plan, position, cued)
  proof repair_keeps_other_cues(plan, position, cued, mended, dropped)
  mended
}

fn is_suggested(db: State, plan: Plan, position: Size, figure_ids: [Text]) -> Bool {
  require position < plan.entries.size
  claim result == is_repair(db, plan, position, figure_ids)

  danced = db.figures_in(plan)
  if not danced[position].is_withdrawn() or not 1 <= figure_ids.size <= 2 { return false }
  vacancy = Vacancy(danced, stretches.alone(position))
  first = db.figures.get(figure_ids[0])?.with_id(figure_ids[0]) else return false
  second_id = figure_ids.get(1) else return vacancy.takes(first)
  second = db.figures.get(second_id)?.with_id(second_id) else return false
  vacancy.takes_pair(first, second)
}

// ## What the claims mean

// Whether these figures can replace a withdrawn one. This goes by the saved rows alone.
pub spec fn is_repair(db: State, plan: Plan, position: Int, figure_ids: [Text]) -> Bool {
  require 0 <= position < plan.entries.size

  if not 1 <= figure_ids.size <= 2 { return false }
  lost = db.figures.row(plan.entries[position].figure_id) else return false
  first = db.figures.row(figure_ids[0]) else return false
  last = db.figures.row(figure_ids[figure_ids.size - 1]) else return false
  (wanted, opening, closing) = (lost.details.pattern, first.details.pattern, last.details.pattern)
  are_taught = first.withdrawal is none
    and first.dance == lost.dance
    and last.withdrawal is none
    and last.dance == lost.dance
  joins_up = (position == 0 or pattern_of(db, plan.entries[position - 1])?.end == opening.start)
    and (figure_ids.size == 1 or opening.end == closing.start)
    and (position == plan.entries.size - 1
      or pattern_of(db, plan.entries[position + 1])?.start == closing.end)
  beats = opening.beats + if figure_ids.size == 1 { 0 } else { closing.beats }
  grade = max(opening.level.grade, closing.level.grade)

  lost.withdrawal is not none
    and are_taught
    and joins_up
    and beats == wanted.beats
    and grade == wanted.level.grade
}

// Whether there's a repair for each withdrawn figure, no other choice, and room for them all.
pub spec fn are_enough(db: State, plan: Plan, choices: [Choice]) -> Bool {
  every position in 0..plan.entries.size { is_settled(db, plan, position, choices) }
    and choices.size == plan.entries.count(it => db.is_withdrawn(it.figure_id))
    and has_room(db, plan, choices)
}

pub spec fn has_room(db: State, plan: Plan, choices: [Choice]) -> Bool {
  plan.entries.flat_map(it => lines_for(db, it, choices)).size <= 100
}

spec fn is_settled(db: State, plan: Plan, position: Int, choices: [Choice]) -> Bool {
  require 0 <= position < plan.entries.size

  entry = plan.entries[position]
  not db.is_withdrawn(entry.figure_id) or is_repair(db, plan, position, chosen_for(entry, choices))
}

pub spec fn chosen_for(entry: Entry, choices: [Choice]) -> [Text] {
  choices.first_where(it => it.entry_id == entry.id)?.figure_ids else []
}

// Whether each withdrawn figure has given way to those chosen for it, the first of which has its
// cue if that's kept, with every other figure and its cue still in order.
pub spec fn is_mended(db: State, was: Plan, choices: [Choice], now: Plan) -> Bool {
  now.entries.map(line_of) == was.entries.flat_map(it => lines_for(db, it, choices))
}

spec fn line_of(entry: Entry) -> (Text, Text) { (entry.figure_id, entry.cue) }

spec fn lines_for(db: State, entry: Entry, choices: [Choice]) -> List<(Text, Text)> {
  if not db.is_withdrawn(entry.figure_id) { return [line_of(entry)] }
  chosen = chosen_for(entry, choices)
  first = chosen.first() else return []
  is_kept = choices.first_where(it => it.entry_id == entry.id)?.keeps_cue == true
  [(first, if is_kept { entry.cue } else { "" })] + chosen[1..].map(figure_id => (figure_id, ""))
}

// Whatever was chosen, the routine still fits its music and its class, and has lost nothing that's
// still taught.
pub spec fn does_no_harm(db: State, was: Plan, now: Plan) -> Bool {
  now.dance == was.dance
    and now.heading == was.heading
    and beats_in(db, now.entries) == beats_in(db, was.entries)
    and every entry in was.entries { db.is_withdrawn(entry.figure_id) or now.entries.has(entry) }
    and if plans.have_own_ids(was.entries) { plans.have_own_ids(now.entries) }
}

spec fn keeps_other_cues(was: Plan, now: Plan, dropped: [Entry]) -> Bool {
  plans.keeps_cues(without(was.entries, dropped), without(now.entries, dropped))
}

pub spec fn without(entries: [Entry], dropped: [Entry]) -> [Entry] {
  entries.filter(it => not dropped.has(it))
}

spec fn have_new_ids(replacements: [Replacement], entries: [Entry]) -> Bool {
  every replacement in replacements {
    every entry in replacement.added { not plans.has_id(entries, entry.id) }
  }
}

spec fn beats_in(db: State, entries: [Entry]) -> Int {
  entries.sum(entry => pattern_of(db, entry)?.beats else 0)
}

spec fn pattern_of(db: State, entry: Entry) -> Pattern? {
  db.figures.row(entry.figure_id)?.details.pattern
}
