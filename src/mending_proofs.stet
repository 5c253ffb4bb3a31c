// The proof that every offer is accepted, and what the other proofs of mending.stet need.
part of mending

// Whichever offers a teacher picks, the server takes them, if they finish the job and the cues fit.
// `routines.describe` and `syllabus.list` claim that the page is sent such a `danced` and `listed`.
pub proof fn offers_are_enough(
  db: State,
  plan: Plan,
  danced: [Figure],
  listed: [Figure],
  picked: [Repair],
  choices: [Choice],
) {
  require db.are_figures_of(plan, danced) and db.is_syllabus(listed)
  require suggestions.finish_the_job(picked, danced, listed)
  require choices.size == picked.size and every i in 0..picked.size {
    choices[i].stretch == picked[i].stretch
      and choices[i].figure_ids == picked[i].passage.ids()
      and has_room_for_cues(db, plan, danced, choices[i])
  }

  claim are_enough(db, plan, danced, choices)
}

// The order in which they were picked makes no difference.
pub proof fn any_order_will_do(
  db: State,
  plan: Plan,
  danced: [Figure],
  choices: [Choice],
  sent: [Choice],
) {
  require are_enough(db, plan, danced, choices) and is_permutation(sent, choices)

  claim in_order(sent) == choices

  has_one_order(in_order(sent), choices)
}

proof fn has_one_order(sorted: [Choice], choices: [Choice]) {
  require is_permutation(sorted, choices)
  require every j in 0..sorted.size {
    every i in 0..j { sorted[i].stretch.start <= sorted[j].stretch.start }
  }

  require every j in 0..choices.size {
    every i in 0..j { choices[i].stretch.start < choices[j].stretch.start }
  }

  claim sorted == choices

  if choices.size > 0 { has_one_order(sorted[1..], choices[1..]) }
}

// ## One replacement

// Whether these are the replacement's new entries, with the cues that weren't dropped.
spec fn takes_over(cued: [Entry], standing: [Entry], replacement: Replacement) -> Bool {
  cued.size == replacement.added.size
    and every i in 0..cued.size {
      cued[i].id == replacement.added[i].id and cued[i].figure_id == replacement.added[i].figure_id
    }
    and cue_counts.keeps_each(cleared(standing, replacement.dropped_cues), cued)
}

// Whether `now` is `was` with this one replacement made.
spec fn is_step(db: State, was: Plan, replacement: Replacement, now: Plan) -> Bool {
  keeps_shape(db, was, now)
    and any stretch: Stretch { is_step_at(stretch, was.entries, replacement, now.entries) }
}

spec fn is_step_at(stretch: Stretch, was: [Entry], replacement: Replacement, now: [Entry]) -> Bool {
  (start, end) = (stretch.start, stretch.end)
  cued = part(now, start, start + replacement.added.size)
  start <= end <= was.size
    and now == was[..start] + cued + was[end..]
    and every entry in was[start..end] { plans.has_id(replacement.replaced, entry.id) }
    and takes_over(cued, was[start..end], replacement)
}

spec fn drops_only(replacement: Replacement, dropped_cues: [Entry]) -> Bool {
  every entry in replacement.dropped_cues { dropped_cues.has(entry) }
    and are_new(replacement.added, dropped_cues)
}

spec fn are_new(added: [Entry], beside: [Entry]) -> Bool {
  plans.have_own_ids(added) and every entry in added { not plans.has_id(beside, entry.id) }
}

pub spec fn is_within(replacement: Replacement, replaced: [Entry], dropped_cues: [Entry]) -> Bool {
  every entry in replacement.replaced { replaced.has(entry) }
    and drops_only(replacement, dropped_cues)
    and are_new(replacement.added, replaced)
}

proof fn repair_keeps_beats(
  db: State,
  plan: Plan,
  danced: [Figure],
  stretch: Stretch,
  cued: [Entry],
) {
  require db.are_figures_of(plan, danced)
  require is_repair(db, danced, stretch, cued.map(it => it.figure_id))

  claim beats_in(db, cued) == beats_in(db, plan.entries[stretch.start..stretch.end])

  prove beats_in(db, plan.entries[stretch.start..stretch.end])
    == danced[stretch.start..stretch.end].sum(it => it.pattern.beats)
}

proof fn splicing_is_a_step(
  db: State,
  was: Plan,
  stretch: Stretch,
  replacement: Replacement,
  cued: [Entry],
  now: Plan,
) {
  require stretch.start <= stretch.end <= was.entries.size

  spec standing = was.entries[stretch.start..stretch.end]

  require now.dance == was.dance and now.heading == was.heading
  require now.entries == was.entries[..stretch.start] + cued + was.entries[stretch.end..]
  require every entry in standing { plans.has_id(replacement.replaced, entry.id) }
  require takes_over(cued, standing, replacement) and are_new(replacement.added, was.entries)
  require beats_in(db, cued) == beats_in(db, standing)

  claim is_step(db, was, replacement, now)

  prove part(now.entries, stretch.start, stretch.start + replacement.added.size) == cued
  prove is_step_at(stretch, was.entries, replacement, now.entries)
}

proof fn step_keeps_cues(
  stretch: Stretch,
  was: [Entry],
  replacement: Replacement,
  now: [Entry],
  dropped_cues: [Entry],
) {
  require is_step_at(stretch, was, replacement, now) and drops_only(replacement, dropped_cues)

  claim cue_counts.keeps_each(without(was, dropped_cues), without(now, dropped_cues))

  spec (start, end) = (stretch.start, stretch.end)
  spec cued = part(now, start, start + replacement.added.size)
  spec (before, after) = (without(was[..start], dropped_cues), without(was[end..], dropped_cues))
  spec standing = without(was[start..end], dropped_cues)
  prove was == was[..start] + was[start..end] + was[end..]
  prove without(cued, dropped_cues) == cued
  prove without(was, dropped_cues) == before + standing + after
  prove without(now, dropped_cues) == before + cued + after
  clearing_keeps_more(was[start..end], replacement.dropped_cues, dropped_cues)
  prove cue_counts.keeps_each(standing, cued)
  cue_counts.splicing(before, standing, cued, after)
}

proof fn clearing_keeps_more(entries: [Entry], few: [Entry], all: [Entry]) {
  require every entry in few { all.has(entry) }

  claim cue_counts.keeps_each(without(entries, all), cleared(entries, few))

  if entries.size > 0 { clearing_keeps_more(entries[1..], few, all) }
}

proof fn steps_add_up(
  db: State,
  replaced: [Entry],
  dropped_cues: [Entry],
  first: Plan,
  was: Plan,
  replacement: Replacement,
  now: Plan,
) {
  require does_no_harm(db, replaced, dropped_cues, first, was)
  require is_step(db, was, replacement, now) and is_within(replacement, replaced, dropped_cues)

  claim does_no_harm(db, replaced, dropped_cues, first, now)

  prove every stretch: Stretch {
    if is_step_at(stretch, was.entries, replacement, now.entries) {
      cue_counts.keeps_each(without(was.entries, dropped_cues), without(now.entries, dropped_cues))
    }
  } by {
    if is_step_at(stretch, was.entries, replacement, now.entries) {
      step_keeps_cues(stretch, was.entries, replacement, now.entries, dropped_cues)
    }
  }
}

// ## A release's choices, from the last to the first

// What `mend_release` knows once it has made the choices from `k` on. The last six lines follow its
// six claims, in order.
spec fn are_made_from(
  k: Int,
  db: State,
  plan: Plan,
  danced: [Figure],
  choices: [Choice],
  mended: Plan,
  replacements: [Replacement],
) -> Bool {
  require 0 <= k <= choices.size

  (made, replaced, dropped_cues) =
    (choices[k..], replaced_by(plan, choices), all_dropped_cues(plan, choices))
  were_accepted = every it in made { is_good(db, plan, danced, it) }
    and mended.entries.size == plan.entries.size + made.sum(growth)
  are_recorded = replacements.flat_map(it => it.replaced) == replaced_by(plan, made)
    and replacements.flat_map(it => it.dropped_cues) == all_dropped_cues(plan, made)
    and every it in replacements { is_within(it, replaced, dropped_cues) }

  were_accepted
    and is_mended_from(db, plan, danced, made, mended)
    and are_recorded
    and does_no_harm(db, replaced, dropped_cues, plan, mended)
    and cues.has_only_cues_of(mended.entries, plan.entries)
    and if db.can_be_danced(plan) { is_sound_from(db, mended, start_of(plan, made)) }
}

// Whether `now` is `was` with this one choice made, and no cue that the plan didn't have.
spec fn is_made(
  db: State,
  plan: Plan,
  danced: [Figure],
  choice: Choice,
  was: Plan,
  replacement: Replacement,
  now: Plan,
) -> Bool {
  is_spliced(was, choice.stretch, new_lines(db, plan, danced, choice), now)
    and is_step(db, was, replacement, now)
    and is_for(replacement, plan, choice)
    and every it in now.entries { was.entries.has(it) or cues.is_made_of(it.cue, plan.entries) }
}

proof fn one_more_is_made(
  k: Int,
  db: State,
  plan: Plan,
  danced: [Figure],
  choices: [Choice],
  was: Plan,
  later: [Replacement],
  replacement: Replacement,
  now: Plan,
) {
  require 0 <= k < choices.size and db.are_figures_of(plan, danced)
  require stretches.settle(choices.map(it => it.stretch), danced)
  require are_made_from(k + 1, db, plan, danced, choices, was, later)
  require is_good(db, plan, danced, choices[k])
  require is_made(db, plan, danced, choices[k], was, replacement, now)

  claim are_made_from(k, db, plan, danced, choices, now, [replacement] + later)

  prove choices[k..] == [choices[k]] + choices[k + 1..]

  lines_add_up(db, plan, danced, choices[k..], was, now)
  choice_is_within(plan, choices, k, replacement)
  steps_add_up(
    db,
    replaced_by(plan, choices),
    all_dropped_cues(plan, choices),
    plan,
    was,
    replacement,
    now,
  )
  stays_sound(db, plan, danced, choices, k, was, now)
  lists_add_up(plan, choices[k..], replacement, later)
}

spec fn agree(plan: Plan, mended: Plan, end: Int) -> Bool {
  0 <= end <= plan.entries.size
    and end <= mended.entries.size
    and mended.entries[..end] == plan.entries[..end]
}

spec fn is_mended_from(
  db: State,
  was: Plan,
  danced: [Figure],
  choices: [Choice],
  now: Plan,
) -> Bool {
  start = start_of(was, choices)
  agree(was, now, start)
    and now.entries[start..].map(line_of) == lines_from(db, was, danced, choices)
}

spec fn is_spliced(was: Plan, stretch: Stretch, lines: [(Text, Text)], now: Plan) -> Bool {
  (start, end) = (stretch.start, stretch.end)
  start <= end <= was.entries.size
    and now.entries.size == was.entries.size - (end - start) + lines.size
    and now.entries[..start] == was.entries[..start]
    and now.entries[start..start + lines.size].map(line_of) == lines
    and now.entries[start + lines.size..] == was.entries[end..]
}

spec fn is_for(replacement: Replacement, plan: Plan, choice: Choice) -> Bool {
  replacement.replaced == part(plan.entries, choice.stretch.start, choice.stretch.end)
    and replacement.dropped_cues == dropped_cues_in(plan, choice)
    and are_new(replacement.added, plan.entries)
}

proof fn lines_of_choice(
  db: State,
  plan: Plan,
  danced: [Figure],
  choice: Choice,
  passage: Passage,
  replacement: Replacement,
) {
  require choice.stretch.start < choice.stretch.end <= danced.size == plan.entries.size
  require passage_of(db, choice.figure_ids) == passage and is_for(replacement, plan, choice)

  spec kept = cleared(replacement.replaced, replacement.dropped_cues)
  spec heirs = cues.heirs_for(danced[choice.stretch.start..choice.stretch.end], passage)
  spec lines = new_lines(db, plan, danced, choice)
  claim lines.size == choice.figure_ids.size and every i in 0..lines.size {
    lines[i] == (choice.figure_ids[i], cues.cue_of(i, kept, heirs))
  }

  claim has_room_for_cues(db, plan, danced, choice)
    == cues.can_hand_over(kept, heirs, choice.figure_ids.size)
}

proof fn adds_no_cue(
  plan: Plan,
  was: Plan,
  stretch: Stretch,
  dropped_cues: [Entry],
  cued: [Entry],
  now: Plan,
) {
  require stretch.start <= stretch.end <= plan.entries.size and stretch.end <= was.entries.size

  spec kept = cleared(plan.entries[stretch.start..stretch.end], dropped_cues)

  require now.entries == was.entries[..stretch.start] + cued + was.entries[stretch.end..]
  require every it in cued { cues.is_made_of(it.cue, kept) }

  claim every it in now.entries { was.entries.has(it) or cues.is_made_of(it.cue, plan.entries) }

  prove every it in cued { cues.is_made_of(it.cue, plan.entries) } by {
    cues.made_of_more(it.cue, kept, plan.entries)
  }
}

proof fn lines_add_up(
  db: State,
  plan: Plan,
  danced: [Figure],
  choices: [Choice],
  was: Plan,
  now: Plan,
) {
  require choices.size > 0 and is_mended_from(db, plan, danced, choices[1..], was)
  require choices[0].stretch.end <= start_of(plan, choices[1..])
  require is_spliced(was, choices[0].stretch, new_lines(db, plan, danced, choices[0]), now)

  claim is_mended_from(db, plan, danced, choices, now)
}

proof fn choice_is_within(plan: Plan, choices: [Choice], k: Int, replacement: Replacement) {
  require 0 <= k < choices.size and is_for(replacement, plan, choices[k])

  claim is_within(replacement, replaced_by(plan, choices), all_dropped_cues(plan, choices))

  prove every entry in replaced_by(plan, choices) { plan.entries.has(entry) }
  prove every entry in all_dropped_cues(plan, choices) { plan.entries.has(entry) }
}

proof fn lists_add_up(plan: Plan, choices: [Choice], first: Replacement, rest: [Replacement]) {
  require choices.size > 0 and is_for(first, plan, choices[0])

  claim ([first] + rest).flat_map(it => it.replaced)
    == first.replaced + rest.flat_map(it => it.replaced)
  claim ([first] + rest).flat_map(it => it.dropped_cues)
    == first.dropped_cues + rest.flat_map(it => it.dropped_cues)
  claim replaced_by(plan, choices) == first.replaced + replaced_by(plan, choices[1..])
  claim all_dropped_cues(plan, choices) == first.dropped_cues + all_dropped_cues(plan, choices[1..])
}

// Whether the plan can be danced, and has no withdrawn figure from `start` on.
spec fn is_sound_from(db: State, plan: Plan, start: Int) -> Bool {
  db.can_be_danced(plan) and every i in 0..plan.entries.size {
    i < start or not db.is_withdrawn(plan.entries[i].figure_id)
  }
}

proof fn stays_sound(
  db: State,
  plan: Plan,
  danced: [Figure],
  choices: [Choice],
  k: Int,
  was: Plan,
  now: Plan,
) {
  require 0 <= k < choices.size and db.are_figures_of(plan, danced)

  spec choice = choices[k]
  spec next = start_of(plan, choices[k + 1..])

  require stretches.settle(choices.map(it => it.stretch), danced)
  require is_repair(db, danced, choice.stretch, choice.figure_ids) and agree(plan, was, next)
  require is_spliced(was, choice.stretch, new_lines(db, plan, danced, choice), now)
  require now.dance == was.dance == plan.dance and now.heading == was.heading == plan.heading
  require every it in choices[k..] { it.stretch.start < it.stretch.end }
  require next < plan.entries.size or was.entries.size == next

  claim if db.can_be_danced(plan) and is_sound_from(db, was, next) {
    is_sound_from(db, now, choice.stretch.start)
  }

  spec (start, end, count) = (choice.stretch.start, choice.stretch.end, choice.figure_ids.size)
  prove end <= next and new_lines(db, plan, danced, choice).size == count

  prove every i in end..next { danced[i].withdrawal is none }
  prove every i in 0..count { now.entries[start + i].figure_id == choice.figure_ids[i] }
  prove every i in start + count..now.entries.size {
    now.entries[i] == was.entries[i - start - count + end]
  }

  if db.can_be_danced(plan) and is_sound_from(db, was, next) {
    prove every i in 0..next { db.figure(was.entries[i].figure_id) == danced[i] }
    prove every i in start..end {
      db.fits_at(was, i)
        and danced[i].dance == was.dance
        and danced[i].pattern.level.grade <= was.heading.level.grade
    }

    prove end == was.entries.size
      or (end < danced.size and db.fits_at(plan, end) and db.fits_at(was, end))
    prove every i in 0..start { db.fits_at(was, i) and db.fits_at(now, i) }
    prove db.fits_at(now, start) and db.fits_at(now, start + count - 1)
    prove end == was.entries.size or db.fits_at(now, start + count)
    prove every i in start + count + 1..now.entries.size {
      db.fits_at(was, i - start - count + end) and db.fits_at(now, i)
    }

    prove db.can_be_danced(now)
  }
}

proof fn ends_sound(db: State, plan: Plan, danced: [Figure], choices: [Choice], mended: Plan) {
  require db.are_figures_of(plan, danced)
    and stretches.settle(choices.map(it => it.stretch), danced)
  require every it in choices { it.stretch.start < it.stretch.end }
  require agree(plan, mended, start_of(plan, choices))

  claim if is_sound_from(db, mended, start_of(plan, choices)) { releases.is_releasable(db, mended) }
}
