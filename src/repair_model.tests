// Compares repairs with a slow, plain reading of their rules, in small generated schools. This
// covers what no claim does: their order, the room for them, and what the draft gets.
import random { Rng }
import ../share/figures { Beats, Figure, FigureName, Level }
import ../share/gaps { Passage }
import ../share/picks { Choice }
import ../share/plans { Cue, Entry, Plan }
import ../share/sketches { left, plan_for, right, sketch, withdrawn }
import ../share/stretches { Repair, Stretch }
import ../share/suggestions
import ./mending
import ./outlook { Outlook }
import ./state

data World { syllabus: List<Figure>, danced: List<Figure> }

// The routine joins up. It may end in a run of one Gold figure, which takes it near the limit.
fn World.new(edit rng: Rng) -> World {
  var syllabus = List<Figure>()
  for i in 0..9 {
    (start, end) = ([left, right][i % 2], [left, right][rng.below(2)])
    level: Level = if rng.below(5) == 0 { :silver } else { :bronze }
    figure = sketch(FigureName("F{i}"), start, end, beats: Beats(1 + rng.below(4)), level: level)
    syllabus.push(if i < 3 { withdrawn(figure) } else { figure })
  }

  var danced: List<Figure> = [syllabus[rng.below(9)]]
  for _ in 0..rng.below(6) {
    next = syllabus.filter(it => it.can_follow(danced[danced.size - 1]))
    danced.push(next[rng.below(next.size)])
  }

  stance = copy danced[danced.size - 1].pattern.end
  syllabus.push(sketch("Padding", stance, stance, beats: 64, level: :gold))
  for _ in danced.size..[0, 99, 100][rng.below(3)] { danced.push(syllabus[9]) }
  World { syllabus, danced }
}

fn beats(figures: [Figure]) -> Int { figures.sum(it => it.pattern.beats) }
fn grade(figures: [Figure]) -> Int? { figures.map(it => it.pattern.level.grade).max() }

// The new figures, with the old one on each side of them.
fn in_context(danced: [Figure], start: Int, end: Int, added: [Figure]) -> List<Figure> {
  danced[max(start - 1, 0)..start] + added + danced[end..min(end + 1, danced.size)]
}

fn fits(danced: [Figure], start: Int, end: Int, added: [Figure]) -> Bool {
  (lost, run) = (danced[start..end], in_context(danced, start, end, added))
  lost.any(it => it.is_withdrawn())
    and not added.any(it => it.is_withdrawn())
    and beats(added) == beats(lost)
    and grade(added) == grade(lost)
    and added.first() != lost.first()
    and added.last() != lost.last()
    and List
      .filled_by(run.size - 1, i => run[i].pattern.end == run[i + 1].pattern.start)
      .all(it => it)
}

// Every repair, in the order that they're offered.
fn World.repairs(self) -> List<Repair> {
  passages = @syllabus.map(first => Passage { first })
    + @syllabus.flat_map(first => @syllabus.map(second => Passage { first, second }))
  var found = List<Repair>()
  for start in 0..min(@danced.size, 6) {
    for end in start + 1..=min(start + 3, @danced.size) {
      for passage in passages.filter(it => fits(@danced, start, end, it.figures())) {
        found.push(Repair { stretch: Stretch { start, end }, passage })
      }
    }
  }

  // Each sort keeps the last one's order among ties, so the weightiest comes last.
  found.sort_by(it => it.passage.figures().size)
  found.sort_by(it => @has_twins(it))
  found.sort_by(it => @is_marked(it))
  found.sort_by(it => it.stretch.end - it.stretch.start)
  found
}

fn World.has_twins(self, repair: Repair) -> Bool {
  run = in_context(@danced, repair.stretch.start, repair.stretch.end, repair.passage.figures())
  List.filled_by(run.size - 1, i => run[i] == run[i + 1]).has(true)
}

fn World.is_marked(self, repair: Repair) -> Bool {
  after = @danced[..repair.stretch.start] + repair.passage.figures() + @danced[repair.stretch.end..]
  after.first()?.pattern.start != @danced.first()?.pattern.start
    or after.last()?.pattern.end != @danced.last()?.pattern.end
}

fn clash(one: Repair, other: Repair) -> Bool {
  one.stretch.end > other.stretch.start and other.stretch.end > one.stretch.start
}

// Every set of these that has no overlap. Of those that differ only in their figures, it tries one.
fn sets_of(repairs: [Repair]) -> List<List<Repair>> {
  var sets: List<List<Repair>> = [[]], tried = Set<(Stretch, Int)>()
  for repair in repairs {
    if not tried.add((repair.stretch, repair.passage.size())) { continue }
    sets.append(sets.filter(set => not set.any(it => clash(it, repair))).map(set => set + [repair]))
  }

  sets
}

fn World.after(self, set: [Repair]) -> List<Figure> {
  var figures = copy @danced
  for it in set.sorted_by(it => -it.stretch.start) {
    figures = figures[..it.stretch.start] + it.passage.figures() + figures[it.stretch.end..]
  }

  figures
}

fn World.is_finished_by(self, set: [Repair]) -> Bool {
  @after(set).size <= 100 and not @after(set).any(it => it.is_withdrawn())
}

test "the offers and the warning agree with a plain model" (seed: u32) {
  set_time_limit(2m)
  var rng = random.new(seed)
  world = World(edit rng)
  (danced, all) = (world.danced, world.repairs())
  for position in 0..min(danced.size, 6) {
    own = suggestions.repairs(danced, [stretches.alone(position)], world.syllabus)
    wider = suggestions.repairs(danced, stretches.wider(position, danced.size), world.syllabus)
    expect own + wider == all.filter(it => it.stretch.start <= position < it.stretch.end)
  }

  finishes = sets_of(all).filter(set => world.is_finished_by(set))
  is_simple = finishes.any(set => set.all(it => it.stretch.end == it.stretch.start + 1))
  expected: Outlook = if is_simple { :alone } else if finishes.is_empty() { :stuck } else { :wider }
  expect outlook.outlook_for(danced, world.syllabus) == expected
}

test "a repair is left out just when the routine couldn't end within the limit" (seed: u32) {
  set_time_limit(2m)
  var rng = random.new(seed)
  world = World(edit rng)
  (plan, all) = (plan_for(world.danced), world.repairs())
  (sets, shortcuts) = (sets_of(all), picks.shortcuts(world.danced, world.syllabus))
  picked = sets[rng.below(sets.size)]
  for repair in all {
    staying = picked.filter(it => not clash(it, repair)) + [repair]
    further = sets.filter(set => not set.any(it => staying.any(other => clash(it, other))))
    expect (repair.passage.size() <= picks.room_for(repair.stretch, plan, picked, shortcuts))
      == further.any(set => world.after(staying + set).size <= 100)
  }
}

// ## Saving a repair

data Line { id: Int?, figure: Figure, cue: Text }

// Returns the lines with this repair in place of those at `start..end`, if its cues fit.
fn replaced(lines: [Line], start: Int, end: Int, added: [Figure]) -> List<Line>? {
  var new_lines = added.map(figure => Line { id: none, figure, cue: "" })
  on_each_beat = List.filled_by(added.size, i => List.filled(added[i].pattern.beats, i)).flatten()
  var beat = 0
  for line in lines[start..end] {
    edit cue = new_lines[added.find(line.figure) else on_each_beat[beat]].cue
    if line.cue != "" {
      cue = if cue == "" { line.cue } else { "{cue}; {line.cue}" }
    }

    beat += line.figure.pattern.beats
  }

  if new_lines.any(it => it.cue.char_count() > 120) { return none }
  lines[..start] + new_lines + lines[end..]
}

// Returns the lines once they have each repair that they can take, and how many that was.
fn mended(
  lines: [Line],
  released: [Line],
  set: [Repair],
  dropped_cues: [Int],
) -> (List<Line>, Int) {
  var now: List<Line> = lines, made = 0
  for repair in set.sorted_by(it => (it.passage.size() > it.stretch.size(), it.stretch.start)) {
    (lost, added) = (released[repair.stretch.start..repair.stretch.end], repair.passage.figures())
    start = now.find_where(it => it.id == lost[0].id) else continue
    end = min(start + lost.size, now.size)
    if now[start..end].map(it => it.id) != lost.map(it => it.id) { continue }
    if not fits(now.map(it => it.figure), start, end, added) { continue }
    cleared = now.map(it => {
      Line {
        ..it,
        cue: if lost.has(it) and dropped_cues.any(id => id == it.id) { "" } else { it.cue },
      }
    })

    if now.size - lost.size + added.size > 100 { continue }
    now = replaced(cleared, start, end, added) else continue
    made += 1
  }

  (now, made)
}

fn any_cue(edit rng: Rng) -> Text {
  ["", "Rise", "Sway", "w".repeat(59), "w".repeat(115)][rng.below(5)]
}

fn edit_at_random(edit lines: List<Line>, syllabus: [Figure], id: Int, edit rng: Rng) {
  (at, other) = (rng.below(min(lines.size, 7)), rng.below(min(lines.size, 7)))
  match rng.below(4) {
    0 if lines.size < 100 => lines.insert(at, Line { id, figure: syllabus[rng.below(9)], cue: "" })
    1 if lines.size > 1 => _ = lines.remove(at)
    2 => lines.swap(at, other)
    else => lines[at].cue = any_cue(edit rng)
  }
}

fn plan_of(lines: [Line]) -> Plan {
  entries = lines.map(it => Entry { id: it.id else -1, figure_id: it.figure.id, cue: Cue(it.cue) })
  Plan { ..plan_for([]), entries }
}

fn shown(plan: Plan) -> List<Text> { plan.entries.map(it => "{it.figure_id}: {it.cue}") }

test "a repaired release and its draft agree with a plain model" (seed: u32) {
  set_time_limit(2m)
  var rng = random.new(seed)
  world = World(edit rng)
  db = state.with_syllabus(world.syllabus)
  var released = List<Line>()
  for id, figure in world.danced { released.push(Line { id, figure, cue: any_cue(edit rng) }) }

  // These ids are negative, since a test's random ones are often small enough to match.
  var draft = copy released
  for i in 0..rng.below(3) { edit_at_random(edit draft, world.syllabus, -2 - i, edit rng) }

  dropped_cues = [rng.below(6), rng.below(6)]

  var all = world.repairs()
  rng.shuffle(edit all)
  for set in sets_of(all) {
    choices = set.sorted_by(it => it.stretch.start).map(it => {
      Choice { stretch: it.stretch, figure_ids: it.passage.ids(), dropped_cues }
    })

    (expected, made) = mended(released, released, set, dropped_cues)
    is_accepted = world.is_finished_by(set) and made == set.size
    saved = mending.mend_release(db, plan_of(released), world.danced, choices) catch _ {
      expect not is_accepted
      continue
    }

    expect is_accepted and shown(saved.plan) == shown(plan_of(expected))
    expect shown(mending.mend_draft(db, plan_of(draft), saved.replacements))
      == shown(plan_of(mended(draft, released, set, dropped_cues).0))
  }
}
