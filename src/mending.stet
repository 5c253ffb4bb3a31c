// Putting the repairs that a teacher has chosen into a routine. share/picks.stet says how each gets
// here.
part mending_proofs

import calls
import ../share/cue_counts
import ../share/cues
import ../share/figures { Figure, Pattern }
import ../share/gaps { Passage }
import ../share/picks { Choice }
import ../share/plans { Entry, Plan }
import ../share/stretches { Repair, Stretch }
import ../share/suggestions
import ./releases
import ./state { State }

// `dropped_cues` has those of the `replaced` entries whose cues the teacher didn't keep.
pub data Replacement { replaced: List<Entry>, dropped_cues: List<Entry>, added: List<Entry> }

pub data Mended { plan: Plan, replacements: List<Replacement> }

pub fn in_order(choices: [Choice]) -> List<Choice> {
  claim is_permutation(result, choices)
  claim every j in 0..result.size {
    every i in 0..j { result[i].stretch.start <= result[j].stretch.start }
  }

  choices.sorted_by(it => it.stretch.start)
}

// Each choice is judged against the routine as it was, since that's what it was offered for.
// `danced` has the plan's figures, and the choices are `in_order`.
pub fn mend_release(db: State, plan: Plan, danced: [Figure], choices: [Choice]) -> Mended {
  proved require db.are_figures_of(plan, danced)
  claim succeeds == are_enough(db, plan, danced, choices)
  claim if succeeds { is_mended(db, plan, danced, choices, result.plan) }
  claim if succeeds { are_records_of(result.replacements, plan, choices) }

  // Whatever was chosen, nothing else changes, no cue is lost or made up, and it can be released.
  claim if succeeds {
    does_no_harm(db, replaced_by(plan, choices), all_dropped_cues(plan, choices), plan, result.plan)
  }

  claim if succeeds { cues.has_only_cues_of(result.plan.entries, plan.entries) }
  claim if succeeds and db.can_be_danced(plan) { releases.is_releasable(db, result.plan) }

  check_settled(danced, choices.map(it => it.stretch))

  // It works from the end, so that the stretches that are still to come stay where they were.
  var mended = copy plan, replacements = List<Replacement>()
  for k, choice in reverse choices {
    invariant are_made_from(k, db, plan, danced, choices, mended, replacements)

    (next, replacement) = make_choice(db, plan, danced, choice, mended)
    proof one_more_is_made(k, db, plan, danced, choices, mended, replacements, replacement, next)
    mended = next
    replacements.insert(0, replacement)
  }

  plans.check_size(mended.entries.size)
  proof ends_sound(db, plan, danced, choices, mended)
  Mended { plan: mended, replacements }
}

fn check_settled(danced: [Figure], chosen: [Stretch]) {
  claim succeeds == stretches.settle(chosen, danced)

  var reached = 0
  for i, stretch in chosen {
    invariant stretches.are_in_order(chosen[..i]) and every it in chosen[..i] { it.end <= reached }
    invariant reached == 0 or any it in chosen[..i] { it.end == reached }

    if stretch.start < reached { fail misfit("Two of the picks overlap, so choose again.") }
    reached = max(reached, stretch.end)
  }

  for position, figure in danced {
    if figure.is_withdrawn() and not chosen.any(it => it.has(position)) {
      fail misfit("{figure.name} has been withdrawn, and needs a replacement.")
    }
  }
}

// Returns `mended` with one more choice made. It's still like the plan as far as that choice ends.
fn make_choice(
  db: State,
  plan: Plan,
  danced: [Figure],
  choice: Choice,
  mended: Plan,
) -> (Plan, Replacement) {
  proved require db.are_figures_of(plan, danced)
  proved require choice.stretch.end > danced.size or agree(plan, mended, choice.stretch.end)
  claim succeeds == is_good(db, plan, danced, choice)
  claim if succeeds {
    is_made(db, plan, danced, choice, mended, result.1, result.0)
  }

  passage = suggested(db, danced, choice.stretch, choice.figure_ids)
    else fail misfit("The syllabus may have just changed, so choose again.")
  Stretch { start, end } = choice.stretch
  replacement = Replacement {
    replaced: plan.entries[start..end],
    dropped_cues: plan.entries[start..end].filter(it => choice.dropped_cues.has(it.id)),
    added: plans.new_entries(choice.figure_ids, beside: plan.entries + mended.entries),
  }

  prove mended.entries[start..end] == plan.entries[start..end]
  proof lines_of_choice(db, plan, danced, choice, passage, replacement)
  cued = with_cues(replacement, passage, replacement.replaced, danced[start..end])
  next = spliced(mended, choice.stretch, cued)
  proof repair_keeps_beats(db, plan, danced, choice.stretch, cued)
  proof splicing_is_a_step(db, mended, choice.stretch, replacement, cued, next)
  proof adds_no_cue(plan, mended, choice.stretch, replacement.dropped_cues, cued, next)
  prove cued.map(line_of) == new_lines(db, plan, danced, choice)
  (next, replacement)
}

fn misfit(advice: Str) -> calls.CallError { calls.invalid("That repair doesn't fit. {advice}") }

// The draft gets each repair too, unless the teacher's edits have made it wrong or left no room.
pub fn mend_draft(db: State, plan: Plan, replacements: [Replacement]) -> Plan {
  spec replaced = replacements.flat_map(it => it.replaced)
  spec dropped_cues = replacements.flat_map(it => it.dropped_cues)
  proved require every it in replacements { is_within(it, replaced, dropped_cues) }
  claim does_no_harm(db, replaced, dropped_cues, plan, result)

  // Those that make it longer go last, so that the limit goes by the finished draft.
  var mended = copy plan
  for replacement in replacements.sorted_by(it => it.added.size > it.replaced.size) {
    next = try_replacing(db, mended, replacement) else continue
    proof steps_add_up(db, replaced, dropped_cues, plan, mended, replacement, next)
    mended = next
  }

  mended
}

fn try_replacing(db: State, plan: Plan, replacement: Replacement) -> Plan? {
  proved require plans.have_own_ids(replacement.added)
  claim if result is some(next) { is_step(db, plan, replacement, next) }

  added = replacement.added
  stretch = try plan.stretch_of(replacement.replaced.map(it => it.id))
  danced = db.figures_in(plan)
  passage = try suggested(db, danced, stretch, added.map(it => it.figure_id))
  if added.size > plan.room() + stretch.size() { return none }
  if added.any(entry => plan.entries.any(it => it.id == entry.id)) { return none }

  Stretch { start, end } = stretch
  cued = with_cues(replacement, passage, plan.entries[start..end], danced[start..end]) catch _ {
    return none
  }

  next = spliced(plan, stretch, cued)
  proof repair_keeps_beats(db, plan, danced, stretch, cued)
  proof splicing_is_a_step(db, plan, stretch, replacement, cued, next)
  next
}

fn spliced(plan: Plan, stretch: Stretch, added: [Entry]) -> Plan {
  Plan { ..plan, entries: plan.entries[..stretch.start] + added + plan.entries[stretch.end..] }
}

// Returns the added entries, with the cues of those that are `standing` in their place, whose
// figures are `danced`. A cue is left out if its entry is still just like one that was dropped.
fn with_cues(
  replacement: Replacement,
  passage: Passage,
  standing: [Entry],
  danced: [Figure],
) -> List<Entry> {
  require standing.size == danced.size
  spec written = cleared(standing, replacement.dropped_cues)
  spec heirs = cues.heirs_for(danced, passage)
  claim succeeds == cues.can_hand_over(written, heirs, replacement.added.size)
  claim if succeeds {
    cues.is_handed_over(written, heirs, replacement.added, result)
  }

  claim if succeeds { takes_over(result, standing, replacement) }
  claim if succeeds {
    every it in result { cues.is_made_of(it.cue, written) }
  }

  kept =
    standing.map(it => if replacement.dropped_cues.has(it) { Entry { ..it, cue: "" } } else { it })
  cues.hand_over(kept, cues.handovers(standing, danced, passage), replacement.added)
}

// Returns these figures, if they're a repair of this stretch.
fn suggested(db: State, danced: [Figure], stretch: Stretch, figure_ids: [Text]) -> Passage? {
  claim (result is not none) == is_repair(db, danced, stretch, figure_ids)
  claim result is none or result == passage_of(db, figure_ids)

  repair =
    suggestions.repair_from(danced, stretch, figure_ids, id => db.figures.get(id)?.with_id(id))
  repair?.passage
}

// ## What the claims mean

// The saved figures with these ids.
spec fn passage_of(db: State, figure_ids: [Text]) -> Passage? {
  if not 1 <= figure_ids.size <= 2 { return none }
  first = try db.figure(figure_ids[0])
  second_id = figure_ids.get(1) else return Passage { first }
  Passage { first, second: try db.figure(second_id) }
}

spec fn is_repair(db: State, danced: [Figure], stretch: Stretch, figure_ids: [Text]) -> Bool {
  passage_of(db, figure_ids) is some(passage)
    and suggestions.is_repair(Repair { stretch, passage }, danced, passage.figures())
}

// Whether these are all repairs, don't overlap, leave no withdrawn figure, and have room for their
// figures and their cues.
pub spec fn are_enough(db: State, plan: Plan, danced: [Figure], choices: [Choice]) -> Bool {
  every it in choices { is_good(db, plan, danced, it) }
    and stretches.settle(choices.map(it => it.stretch), danced)
    and danced.size + choices.sum(growth) <= 100
}

spec fn is_good(db: State, plan: Plan, danced: [Figure], choice: Choice) -> Bool {
  is_repair(db, danced, choice.stretch, choice.figure_ids)
    and has_room_for_cues(db, plan, danced, choice)
}

spec fn has_room_for_cues(db: State, plan: Plan, danced: [Figure], choice: Choice) -> Bool {
  every line in new_lines(db, plan, danced, choice) { line.1.char_count() <= 120 }
}

spec fn growth(choice: Choice) -> Int {
  choice.figure_ids.size - (choice.stretch.end - choice.stretch.start)
}

// Whether each stretch has given way to the figures that were chosen for it, which have its kept
// cues, with every other figure and its cue still in order.
pub spec fn is_mended(
  db: State,
  was: Plan,
  danced: [Figure],
  choices: [Choice],
  now: Plan,
) -> Bool {
  now.entries.map(line_of)
    == part(was.entries, 0, start_of(was, choices)).map(line_of)
      + lines_from(db, was, danced, choices)
}

spec fn line_of(entry: Entry) -> (Text, Text) { (entry.figure_id, entry.cue) }

// Each figure and its cue, from the start of the first choice.
spec fn lines_from(
  db: State,
  plan: Plan,
  danced: [Figure],
  choices: [Choice],
) -> List<(Text, Text)> {
  first = choices.first() else return []
  new_lines(db, plan, danced, first)
    + part(plan.entries, first.stretch.end, start_of(plan, choices[1..])).map(line_of)
    + lines_from(db, plan, danced, choices[1..])
}

spec fn new_lines(db: State, plan: Plan, danced: [Figure], choice: Choice) -> List<(Text, Text)> {
  passage = passage_of(db, choice.figure_ids) else return []
  (start, end) = (choice.stretch.start, choice.stretch.end)
  kept = cleared(part(plan.entries, start, end), dropped_cues_in(plan, choice))
  heirs = cues.heirs_for(part(danced, start, end), passage)
  range_list(0, choice.figure_ids.size)
    .map(heir => (choice.figure_ids.get(heir) else "", cues.cue_of(heir, kept, heirs)))
}

spec fn cleared(entries: [Entry], dropped_cues: [Entry]) -> List<Entry> {
  entries.map(it => if dropped_cues.has(it) { Entry { ..it, cue: "" } } else { it })
}

spec fn start_of(plan: Plan, choices: [Choice]) -> Int {
  choices.first()?.stretch.start else plan.entries.size
}

spec fn part<T>(items: [T], start: Int, end: Int) -> [T] {
  if 0 <= start <= end <= items.size { items[start..end] } else { [] }
}

// Whether these replacements tell the draft just what was chosen.
spec fn are_records_of(replacements: [Replacement], plan: Plan, choices: [Choice]) -> Bool {
  (replaced, dropped_cues) = (replaced_by(plan, choices), all_dropped_cues(plan, choices))
  replacements.flat_map(it => it.replaced) == replaced
    and replacements.flat_map(it => it.dropped_cues) == dropped_cues
    and every it in replacements { is_within(it, replaced, dropped_cues) }
}

// The released entries that are in a chosen stretch.
pub spec fn replaced_by(plan: Plan, choices: [Choice]) -> List<Entry> {
  choices.flat_map(it => part(plan.entries, it.stretch.start, it.stretch.end))
}

// Those of them whose cues the teacher chose to drop.
pub spec fn all_dropped_cues(plan: Plan, choices: [Choice]) -> List<Entry> {
  choices.flat_map(it => dropped_cues_in(plan, it))
}

spec fn dropped_cues_in(plan: Plan, choice: Choice) -> List<Entry> {
  part(plan.entries, choice.stretch.start, choice.stretch.end)
    .filter(it => choice.dropped_cues.has(it.id))
}

// The harm that a repair must never do, to a release or to a draft. Only an entry that's just like
// one in `dropped_cues` may lose its cue, so dropping a cue excuses no other with the same words.
pub spec fn does_no_harm(
  db: State,
  replaced: [Entry],
  dropped_cues: [Entry],
  was: Plan,
  now: Plan,
) -> Bool {
  keeps_shape(db, was, now)
    and replaces_only(replaced, was.entries, now.entries)
    and cue_counts.keeps_each(
      without(was.entries, dropped_cues),
      without(now.entries, dropped_cues),
    )
}

// Whether every entry is still just as it was, unless it was to be `replaced` and has gone.
spec fn replaces_only(replaced: [Entry], was: [Entry], now: [Entry]) -> Bool {
  every entry in was { now.has(entry) or plans.has_id(replaced, entry.id) }
    and every entry in now { was.has(entry) or not plans.has_id(replaced, entry.id) }
}

spec fn without(entries: [Entry], dropped_cues: [Entry]) -> List<Entry> {
  entries.filter(it => not dropped_cues.has(it))
}

// Whether the routine still fits its music and its class.
spec fn keeps_shape(db: State, was: Plan, now: Plan) -> Bool {
  now.dance == was.dance
    and now.heading == was.heading
    and beats_in(db, now.entries) == beats_in(db, was.entries)
    and if plans.have_own_ids(was.entries) { plans.have_own_ids(now.entries) }
}

spec fn beats_in(db: State, entries: [Entry]) -> Int {
  entries.sum(entry => pattern_of(db, entry)?.beats else 0)
}

spec fn pattern_of(db: State, entry: Entry) -> Pattern? {
  db.figures.row(entry.figure_id)?.details.pattern
}
