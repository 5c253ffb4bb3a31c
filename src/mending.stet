// Putting the repairs that a teacher has chosen into a routine.
part mending_proofs

import calls
import ../share/cues
import ../share/figures { Figure, Pattern }
import ../share/gaps { Passage }
import ../share/plans { Entry, Plan }
import ../share/stretches { Repair, Stretch }
import ../share/suggestions
import ../share/vacancies { Vacancy }
import ./releases
import ./repairs { Choice }
import ./state { State }

// `dropped` has those of the `replaced` entries whose cues the teacher didn't keep.
pub data Replacement { replaced: List<Entry>, dropped: List<Entry>, added: List<Entry> }

pub data Mended { plan: Plan, replacements: List<Replacement> }

// Each choice is judged against the routine as it was, since that's what it was offered for.
// `danced` has the plan's figures, and the choices are in the routine's order.
pub fn mend_release(db: State, plan: Plan, danced: [Figure], choices: [Choice]) -> Mended {
  proved require db.are_figures_of(plan, danced)
  proved require every i in 1..choices.size { choices[i - 1].stretch.start <= choices[i].stretch.start }
  claim succeeds == are_enough(db, plan, danced, choices)
  claim if succeeds { is_mended(db, plan, danced, choices, result.plan) }
  claim if succeeds { does_no_harm(db, plan, result.plan) }
  claim if succeeds { keeps_the_rest(plan.entries, picked(plan, choices), result.plan.entries) }
  claim if succeeds {
    cues.has_cues_of(result.plan.entries, without(plan.entries, unticked(plan, choices)))
  }

  claim if succeeds and db.can_be_danced(plan) { releases.is_releasable(db, result.plan) }

  var entries = List<Entry>(), replacements = List<Replacement>(), taken = copy plan.entries
  var done: Size = 0
  for choice in choices {
    Stretch { start, end } = choice.stretch
    if start < done { fail misfit("Two of the picks overlap, so choose again.") }
    passage = suggested(db, danced, choice.stretch, choice.figure_ids)
      else fail misfit("The syllabus may have just changed, so choose again.")
    check_taught(danced[done..start])

    replaced = plan.entries[start..end]
    dropped = replaced.filter(it => choice.dropped_cues.has(it.id))
    added = plans.new_entries(choice.figure_ids, beside: taken)
    taken.extend(added)
    entries.extend(plan.entries[done..start])
    entries.extend(with_cues(added, passage, replaced, danced[start..end], dropped))
    replacements.push(Replacement { replaced, dropped, added })
    done = end
  }

  check_taught(danced[done..])
  entries.extend(plan.entries[done..])
  plans.check_size(entries.size)
  Mended { plan: Plan { ..plan, entries }, replacements }
}

fn check_taught(kept: [Figure]) {
  if kept.first_where(it => it.is_withdrawn()) is some(lost) {
    fail misfit("{lost.name} has been withdrawn, and needs a replacement.")
  }
}

fn misfit(advice: Str) -> calls.CallError { calls.invalid("That repair doesn't fit. {advice}") }

// The draft gets each repair too, unless the teacher's edits have made it wrong or left no room.
pub fn mend_draft(db: State, plan: Plan, replacements: [Replacement]) -> Plan {
  claim does_no_harm(db, plan, result)

  // Those that shorten it go first, so that the limit goes by the finished draft.
  var mended = copy plan
  for replacement in replacements.sorted_by(it => it.added.size > it.replaced.size) {
    mended = try_replacing(db, mended, replacement) else continue
  }

  mended
}

fn try_replacing(db: State, plan: Plan, replacement: Replacement) -> Plan? {
  Replacement { replaced, dropped, added } = replacement
  stretch = try plan.stretch_of(replaced.map(it => it.id))
  danced = db.figures_in(plan)
  passage = try suggested(db, danced, stretch, added.map(it => it.figure_id))
  if added.size > plan.room() + stretch.size() { return none }
  if added.any(entry => plan.entries.any(it => it.id == entry.id)) { return none }

  Stretch { start, end } = stretch
  cued = with_cues(added, passage, plan.entries[start..end], danced[start..end], dropped) catch _ {
    return none
  }

  Plan { ..plan, entries: plan.entries[..start] + cued + plan.entries[end..] }
}

// Gives the added entries the cues of those that they replace, whose figures are `danced`. A cue is
// left out if its entry is still just like one of the `dropped`.
fn with_cues(
  added: [Entry],
  passage: Passage,
  replaced: [Entry],
  danced: [Figure],
  dropped: [Entry],
) -> List<Entry> {
  require replaced.size == danced.size

  kept = replaced.map(it => if dropped.has(it) { Entry { ..it, cue: "" } } else { it })
  cues.hand_over(kept, cues.handovers(replaced, danced, passage), added)
}

// Returns these figures, if they're a repair of this stretch.
fn suggested(db: State, danced: [Figure], stretch: Stretch, figure_ids: [Text]) -> Passage? {
  if not stretch.is_damaged(danced) or not 1 <= figure_ids.size <= 2 { return none }
  found = figure_ids.filter_map(id => db.figures.get(id)?.with_id(id))
  if found.size < figure_ids.size { return none }
  passage = Passage { first: found[0], second: found.get(1) }
  if Vacancy(danced, stretch).takes_passage(passage) { passage } else { none }
}

// ## What the claims mean

// The saved figures with these ids.
pub spec fn passage_of(db: State, figure_ids: [Text]) -> Passage? {
  if not 1 <= figure_ids.size <= 2 { return none }
  first = try db.figure(figure_ids[0])
  second_id = figure_ids.get(1) else return Passage { first }
  Passage { first, second: try db.figure(second_id) }
}

pub spec fn is_repair(db: State, danced: [Figure], stretch: Stretch, figure_ids: [Text]) -> Bool {
  passage_of(db, figure_ids) is some(passage)
    and suggestions.is_repair(Repair { stretch, passage }, danced, passage.figures())
}

// Whether these are all repairs, don't overlap, leave no withdrawn figure, and have room for their
// figures and their cues.
pub spec fn are_enough(db: State, plan: Plan, danced: [Figure], choices: [Choice]) -> Bool {
  every it in choices { is_repair(db, danced, it.stretch, it.figure_ids) }
    and stretches.settle(choices.map(it => it.stretch), danced)
    and danced.size + choices.sum(growth) <= 100
    and every it in choices { has_room_for_cues(db, plan, danced, it) }
}

spec fn growth(choice: Choice) -> Int {
  choice.figure_ids.size - (choice.stretch.end - choice.stretch.start)
}

pub spec fn has_room_for_cues(db: State, plan: Plan, danced: [Figure], choice: Choice) -> Bool {
  every line in new_lines(db, plan, danced, choice) { line.1.char_count() <= 120 }
}

// Whether each stretch has given way to the figures that were chosen for it, which have its kept
// cues, with every other figure and its cue still in order.
pub spec fn is_mended(db: State, was: Plan, danced: [Figure], choices: [Choice], now: Plan) -> Bool {
  rest = part(was.entries, end_of(choices), was.entries.size)
  now.entries.map(line_of) == lines_through(db, was, danced, choices) + rest.map(line_of)
}

spec fn line_of(entry: Entry) -> (Text, Text) { (entry.figure_id, entry.cue) }

// Each figure and its cue, as far as the end of the last choice.
spec fn lines_through(
  db: State,
  plan: Plan,
  danced: [Figure],
  choices: [Choice],
) -> List<(Text, Text)> {
  last = choices.last() else return []
  earlier = choices[..choices.size - 1]
  lines_through(db, plan, danced, earlier)
    + part(plan.entries, end_of(earlier), last.stretch.start).map(line_of)
    + new_lines(db, plan, danced, last)
}

spec fn new_lines(db: State, plan: Plan, danced: [Figure], choice: Choice) -> List<(Text, Text)> {
  passage = passage_of(db, choice.figure_ids) else return []
  (start, end) = (choice.stretch.start, choice.stretch.end)
  kept = part(plan.entries, start, end)
    .map(it => if choice.dropped_cues.has(it.id) { Entry { ..it, cue: "" } } else { it })
  heirs = cues.heirs_for(part(danced, start, end), passage)
  range_list(0, choice.figure_ids.size)
    .map(heir => (choice.figure_ids.get(heir) else "", cues.cue_of(heir, kept, heirs)))
}

spec fn end_of(choices: [Choice]) -> Int { choices.last()?.stretch.end else 0 }

spec fn part<T>(items: [T], start: Int, end: Int) -> [T] {
  if 0 <= start <= end <= items.size { items[start..end] } else { [] }
}

// The released entries that are in a chosen stretch.
pub spec fn picked(plan: Plan, choices: [Choice]) -> List<Entry> {
  choices.flat_map(it => part(plan.entries, it.stretch.start, it.stretch.end))
}

// Those of them whose cues the teacher chose to drop.
pub spec fn unticked(plan: Plan, choices: [Choice]) -> List<Entry> {
  choices.flat_map(choice => {
    part(plan.entries, choice.stretch.start, choice.stretch.end)
      .filter(it => choice.dropped_cues.has(it.id))
  })
}

pub spec fn without(entries: [Entry], dropped: [Entry]) -> [Entry] {
  entries.filter(it => not dropped.has(it))
}

// Whether every entry but those that are `replaced` is still there, with its figure and its cue.
pub spec fn keeps_the_rest(was: [Entry], replaced: [Entry], now: [Entry]) -> Bool {
  every entry in was { plans.has_id(replaced, entry.id) or now.has(entry) }
}

// Whatever was chosen, the routine still fits its music and its class.
pub spec fn does_no_harm(db: State, was: Plan, now: Plan) -> Bool {
  now.dance == was.dance
    and now.heading == was.heading
    and beats_in(db, now.entries) == beats_in(db, was.entries)
    and if plans.have_own_ids(was.entries) { plans.have_own_ids(now.entries) }
}

spec fn beats_in(db: State, entries: [Entry]) -> Int {
  entries.sum(entry => pattern_of(db, entry)?.beats else 0)
}

spec fn pattern_of(db: State, entry: Entry) -> Pattern? {
  db.figures.row(entry.figure_id)?.details.pattern
}
