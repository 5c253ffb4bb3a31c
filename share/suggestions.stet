// What the app offers a teacher to put in a routine.
import ./checks
import ./figures { Figure }
import ./gaps { Gap, Passage }
import ./plans { Plan }
import ./stretches { Repair, Stretch }
import ./vacancies { Vacancy }

// The figures that this routine could be released with.
pub fn usable(plan: Plan, syllabus: [Figure]) -> List<Figure> {
  claim every figure: Figure { result.has(figure) == suits(figure, plan, syllabus) }

  syllabus.filter(
    it => it.dance == plan.dance
      and not it.is_withdrawn()
      and it.pattern.level.grade <= plan.heading.level.grade
  )
}

// Returns what could go just before `position` to mend a broken join there, with the shortest
// first.
pub fn links(plan: Plan, danced: [Figure], position: Size, syllabus: [Figure]) -> List<Passage> {
  claim if 0 < position < danced.size {
    every passage: Passage {
      result.has(passage)
        == is_link(passage, danced[position - 1], danced[position], plan, syllabus)
    }
  }

  claim every i in 1..result.size { result[i - 1].beats() <= result[i].beats() }

  Gap(danced, position, position).fillers(usable(plan, syllabus)).sorted_by(it => it.beats())
}

spec fn suits(figure: Figure, plan: Plan, syllabus: [Figure]) -> Bool {
  syllabus.has(figure)
    and figure.withdrawal is none
    and figure.dance == plan.dance
    and figure.pattern.level.grade <= plan.heading.level.grade
}

// This says what a link is, without any of the code that finds one.
spec fn is_link(
  passage: Passage,
  earlier: Figure,
  later: Figure,
  plan: Plan,
  syllabus: [Figure],
) -> Bool {
  (first, last) = (passage.first, passage.second else passage.first)
  suits(first, plan, syllabus)
    and suits(last, plan, syllabus)
    and earlier.pattern.end == first.pattern.start
    and (passage.second is none or first.pattern.end == last.pattern.start)
    and last.pattern.end == later.pattern.start
}

// The harm that a link must never do is to swap one problem for another. If a broken join is all
// that stops a release, then any link for it leaves nothing to fix.
pub proof fn links_do_no_harm(
  plan: Plan,
  danced: [Figure],
  position: Size,
  syllabus: [Figure],
  passage: Passage,
  linked: [Figure],
) {
  require 0 < position < danced.size and links(plan, danced, position, syllabus).has(passage)
  require checks.problems(plan, danced[..position]).is_empty()
  require checks.problems(plan, danced[position..]).is_empty()
  require linked == danced[..position] + passage.figures() + danced[position..]

  claim checks.problems(plan, linked).is_empty()
}

// Returns every repair of these stretches, with the closest matches first.
pub fn repairs(danced: [Figure], among: [Stretch], syllabus: [Figure]) -> List<Repair> {
  claim every repair: Repair {
    result.has(repair) == (among.has(repair.stretch) and is_repair(repair, danced, syllabus))
  }

  // The sort is stable, so ties stay in the syllabus's order.
  among
    .flat_map(stretch => repairs_of(danced, stretch, syllabus))
    .sorted_by(
      it => (
        it.stretch.size(),
        it.starts_differently(danced) or it.ends_differently(danced),
        it.repeats_a_figure(danced),
        it.passage.size(),
        it.stretch.start,
      )
    )
}

fn repairs_of(danced: [Figure], stretch: Stretch, syllabus: [Figure]) -> List<Repair> {
  claim every repair: Repair {
    result.has(repair) == (repair.stretch == stretch and is_repair(repair, danced, syllabus))
  }

  if not stretch.is_damaged(danced) { return [] }
  vacancy = Vacancy(danced, stretch)
  singles = syllabus.filter(it => vacancy.takes(it)).map(first => Passage { first })
  (singles + vacancy.pairs(syllabus)).map(passage => Repair { stretch, passage })
}

// Returns the repair that puts the figures with these ids in place of this stretch, if that is one.
// The page judges its picks by this, and the server judges what it's sent.
pub fn repair_from(
  danced: [Figure],
  stretch: Stretch,
  figure_ids: [Text],
  look_up: fn(Str) -> Figure?,
) -> Repair? {
  if not stretch.is_damaged(danced) or not 1 <= figure_ids.size <= 2 { return none }
  var passage = Passage { first: try look_up(figure_ids[0]) }
  if figure_ids.get(1) is some(id) { passage.second = try look_up(id) }
  proof vacancy_takes_repairs(danced, Repair { stretch, passage }, passage.figures())
  if Vacancy(danced, stretch).takes_passage(passage) { Repair { stretch, passage } } else { none }
}

// Returns how many figures the shortest repair has, without listing them all.
pub fn shortest_repair(danced: [Figure], stretch: Stretch, syllabus: [Figure]) -> Int? {
  spec has_any = any passage: Passage { is_repair(Repair { stretch, passage }, danced, syllabus) }
  spec has_single = any passage: Passage {
    passage.second is none and is_repair(Repair { stretch, passage }, danced, syllabus)
  }

  claim if has_single { result == 1 } else if has_any { result == 2 } else { result is none }

  if not stretch.is_damaged(danced) { return none }
  vacancy = Vacancy(danced, stretch)
  if syllabus.first_where(it => vacancy.takes(it)) is some(first) {
    prove is_repair(Repair { stretch, passage: Passage { first } }, danced, syllabus)
    return 1
  }

  for done, first in syllabus {
    invariant every i in 0..done { not syllabus.any(it => vacancy.takes_pair(syllabus[i], it)) }

    if not vacancy.can_start_with(first) { continue }
    if syllabus.first_where(it => vacancy.takes_pair(first, it)) is some(second) {
      prove is_repair(Repair { stretch, passage: Passage { first, second } }, danced, syllabus)
      return 2
    }
  }

  none
}

// The code that judges a passage agrees with what a repair is.
pub proof fn vacancy_takes_repairs(danced: [Figure], repair: Repair, syllabus: [Figure]) {
  require repair.stretch.is_damaged(danced)
  require syllabus.has(repair.passage.first) and syllabus.has(repair.passage.last())

  claim Vacancy(danced, repair.stretch).takes_passage(repair.passage)
    == is_repair(repair, danced, syllabus)
}

// Both screens list these for a withdrawn figure, so it gets the repairs of every stretch that it's
// in.
pub proof fn offers_are_complete(
  danced: [Figure],
  position: Size,
  syllabus: [Figure],
  repair: Repair,
) {
  require position < danced.size

  spec is_own = repairs(danced, [stretches.alone(position)], syllabus).has(repair)
  spec is_wider = repairs(danced, stretches.wider(position, danced.size), syllabus).has(repair)
  claim (is_own or is_wider)
    == (repair.stretch.has(position) and is_repair(repair, danced, syllabus))
}

// This says what a repair is, without any of the code that finds one.
pub spec fn is_repair(repair: Repair, danced: [Figure], syllabus: [Figure]) -> Bool {
  (start, end, passage) = (repair.stretch.start, repair.stretch.end, repair.passage)
  if not (1 <= end - start <= 3 and end <= danced.size) { return false }

  (first, last) = (passage.first, passage.second else passage.first)
  is_needed = any i in start..end { danced[i].withdrawal is not none }
  are_taught = syllabus.has(first)
    and first.withdrawal is none
    and first.dance == danced[start].dance
    and syllabus.has(last)
    and last.withdrawal is none
    and last.dance == danced[start].dance
  changes_both_ends = first.id != danced[start].id and last.id != danced[end - 1].id
  joins_up = (start == 0 or danced[start - 1].pattern.end == first.pattern.start)
    and (passage.second is none or first.pattern.end == last.pattern.start)
    and (end == danced.size or last.pattern.end == danced[end].pattern.start)
  beats = first.pattern.beats + if passage.second is none { 0 } else { last.pattern.beats }
  keeps_beats = beats == danced[start..end].sum(it => it.pattern.beats)
  grade = max(first.pattern.level.grade, last.pattern.level.grade)
  keeps_level = every i in start..end { danced[i].pattern.level.grade <= grade }
    and any i in start..end { danced[i].pattern.level.grade == grade }

  is_needed and are_taught and changes_both_ends and joins_up and keeps_beats and keeps_level
}

// Whether these repairs, in the routine's order, leave no withdrawn figure and at most 100 figures.
pub spec fn finish_the_job(picked: [Repair], danced: [Figure], syllabus: [Figure]) -> Bool {
  every it in picked { is_repair(it, danced, syllabus) }
    and stretches.settle(picked.map(it => it.stretch), danced)
    and danced.size + picked.sum(growth) <= 100
}

pub spec fn growth(repair: Repair) -> Int {
  (if repair.passage.second is none { 1 } else { 2 }) - (repair.stretch.end - repair.stretch.start)
}

// The harm that a repair must never do is to put the rest of the routine out of time with the
// music, or to leave a couple on the wrong foot or in the wrong hold anywhere in it.
pub proof fn repairs_do_no_harm(
  danced: [Figure],
  among: [Stretch],
  syllabus: [Figure],
  repair: Repair,
) {
  require repairs(danced, among, syllabus).has(repair)

  spec repaired =
    danced[..repair.stretch.start] + repair.passage.figures() + danced[repair.stretch.end..]
  claim repaired.sum(it => it.pattern.beats) == danced.sum(it => it.pattern.beats)
  claim if joins_up_throughout(danced) { joins_up_throughout(repaired) }
}

spec fn joins_up_throughout(danced: [Figure]) -> Bool {
  every i in 1..danced.size { danced[i].pattern.start == danced[i - 1].pattern.end }
}
