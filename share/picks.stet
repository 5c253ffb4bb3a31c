// The repairs that a teacher picks for a release. On its way to being saved, each has four shapes:
//
// 1. `suggestions.repairs` offers a `Repair`, which has positions and whole figures. It's only
//    right for the routine and the syllabus that it was found in.
// 2. `with_pick` remembers it as a `Pick`, which has only ids, since either of those may change
//    while the form is open. `Pick.repair` turns it back, for as long as it's still a repair.
// 3. `choice_for` makes the `Choice` that's sent, which adds the cues to drop. It can go by
//    positions again, since the server refuses it if the routine has changed.
// 4. src/mending.stet judges that, puts it in the release, and records it as a `Replacement`. That
//    has the old entries and the new, so the draft can get the same repair wherever they now stand.
//
// The builder changes only a draft, so it sends its Repair straight away, as a `Change`.
import ./figures { Figure }
import ./plans { Entry, Plan }
import ./stretches { Repair, Stretch }
import ./suggestions

pub data Pick { entry_ids: List<Int>, figure_ids: List<Text> }

// Adds a pick, and clears any that it overlaps.
pub fn with_pick(earlier: [Pick], plan: Plan, repair: Repair) -> List<Pick> {
  entry_ids = plan.entries[repair.stretch.start..repair.stretch.end].map(it => it.id)
  earlier.filter(pick => not pick.entry_ids.any(id => entry_ids.has(id)))
    + [Pick { entry_ids, figure_ids: repair.passage.ids() }]
}

// This is none if the pick is no longer a repair. `danced` has the plan's figures.
pub fn Pick.repair(self, plan: Plan, danced: [Figure], syllabus: [Figure]) -> Repair? {
  stretch = try plan.stretch_of(@entry_ids)
  suggestions.repair_from(
    danced,
    stretch,
    @figure_ids,
    id => copy syllabus.first_where(it => it.id == id),
  )
}

// `dropped_cues` has the ids of the stretch's entries whose released cues aren't to be kept.
pub data Choice { stretch: Stretch, figure_ids: List<Text>, dropped_cues: List<Int> = [] }

// `dropped_cues` may have entries from other stretches too.
pub fn choice_for(repair: Repair, plan: Plan, dropped_cues: Set<Entry>) -> Choice {
  replaced = plan.entries[repair.stretch.start..repair.stretch.end]
  Choice {
    stretch: repair.stretch,
    figure_ids: repair.passage.ids(),
    dropped_cues: replaced.filter(it => dropped_cues.has(it)).map(it => it.id),
  }
}

pub fn settle_all(picked: [Repair], danced: [Figure]) -> Bool {
  for position, figure in danced {
    if figure.is_withdrawn() and not picked.any(it => it.stretch.has(position)) { return false }
  }

  true
}

// A stretch whose shortest repair has fewer figures than it does.
pub data Shortcut { stretch: Stretch, saved: Int }

// Returns them in the order of their ends. There's no need for any unless a pair for each withdrawn
// figure would pass the limit.
pub fn shortcuts(danced: [Figure], syllabus: [Figure]) -> List<Shortcut> {
  var found = List<Shortcut>()
  if danced.size + danced.count(it => it.is_withdrawn()) <= plans.max_entries { return found }

  for end in 2..=danced.size {
    for start in max(end - stretches.max_size, 0)..end - 1 {
      stretch = Stretch { start, end }
      size = suggestions.shortest_repair(danced, stretch, syllabus) else continue
      if size < stretch.size() {
        found.push(Shortcut { stretch, saved: stretch.size() - size })
      }
    }
  }

  found
}

// The most figures that could go in place of this stretch. The limit goes by the finished routine,
// so this counts the picks that it wouldn't clear, and the shortcuts that could still be picked.
pub fn room_for(stretch: Stretch, plan: Plan, picked: [Repair], shortcuts: [Shortcut]) -> Int {
  others = picked.filter(it => not it.stretch.overlaps(stretch))
  var is_taken = List.filled(plan.entries.size, false)
  for it in others.map(it => it.stretch) + [stretch] { is_taken[it.start..it.end].fill(true) }
  still_open = shortcuts.filter(it => not is_taken[it.stretch.start..it.stretch.end].has(true))

  growth = others.sum(it => it.passage.size() - it.stretch.size())
  plan.room() + stretch.size() - growth + most_saved(still_open)
}

// The most that these could save between them, without overlapping.
fn most_saved(shortcuts: [Shortcut]) -> Int {
  var within: List<Int> = [0]  // For each n, the most that's saved within the first n figures.
  for Shortcut { stretch, saved } in shortcuts {
    while within.size <= stretch.end { within.push(within[within.size - 1]) }
    within[stretch.end] = max(within[stretch.end], within[stretch.start] + saved)
  }

  within[within.size - 1]
}
