// The repairs that a teacher has picked for a release, and not yet sent.
import ./figures { Figure }
import ./gaps { Passage }
import ./plans { Plan }
import ./stretches { Repair, Stretch }
import ./vacancies { Vacancy }

// A pick names things by id, since the routine and the syllabus may change under it.
pub data Pick { entry_ids: List<Int>, figure_ids: List<Text> }

// Adds a pick, and clears any that it overlaps.
pub fn with_pick(earlier: [Pick], plan: Plan, repair: Repair) -> List<Pick> {
  entry_ids = plan.entries[repair.stretch.start..repair.stretch.end].map(it => it.id)
  earlier.filter(pick => not pick.entry_ids.any(id => entry_ids.has(id)))
    + [Pick { entry_ids, figure_ids: repair.passage.ids() }]
}

// This is none if the pick is no longer a repair. `danced` has the plan's figures.
pub fn Pick.repair(self, plan: Plan, danced: [Figure], syllabus: [Figure]) -> Repair? {
  stretch = try plan.stretch_of(@entry_ids)
  found = @figure_ids.filter_map(id => copy syllabus.first_where(it => it.id == id))
  if found.size < @figure_ids.size or not stretch.is_damaged(danced) { return none }
  passage = Passage { first: try found.first(), second: found.get(1) }
  if Vacancy(danced, stretch).takes_passage(passage) { Repair { stretch, passage } } else { none }
}

pub fn settle_all(picked: [Repair], danced: [Figure]) -> Bool {
  for position, figure in danced {
    if figure.is_withdrawn() and not picked.any(it => it.stretch.has(position)) { return false }
  }

  true
}

// The most figures that could go in place of this stretch, beside the picks that it wouldn't clear.
pub fn room_for(stretch: Stretch, plan: Plan, picked: [Repair]) -> Int {
  others = picked.filter(it => not it.stretch.overlaps(stretch))
  plan.room() + stretch.size() - others.sum(it => it.passage.size() - it.stretch.size())
}
