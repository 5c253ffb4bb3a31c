// Whether a routine can be repaired, worked out without listing its repairs.
part outlook_proofs

import ../share/figures { Figure }
import ../share/gaps { Passage }
import ../share/plans
import ../share/stretches { Repair, Stretch }
import ../share/suggestions

// `alone` is for a routine whose withdrawn figures can each be replaced without a neighbor.
pub type Outlook = alone | wider | stuck

pub fn outlook_for(danced: [Figure], syllabus: [Figure]) -> Outlook {
  claim (result is not :stuck)
    == any picked: List<Repair> { suggestions.finish_the_job(picked, danced, syllabus) }

  claim (result is :alone) == any picked: List<Repair> {
    suggestions.finish_the_job(picked, danced, syllabus)
      and every it in picked { it.stretch.end == it.stretch.start + 1 }
  }

  if can_finish(danced, syllabus, 1) { return :alone }
  if can_finish(danced, syllabus, stretches.max_size) { :wider } else { :stuck }
}

// `widest` is the most figures that one repair may take out.
fn can_finish(danced: [Figure], syllabus: [Figure], widest: Size) -> Bool {
  claim result == any picked: List<Repair> {
    settle_first(danced.size, picked, danced, syllabus, widest)
      and danced.size + picked.sum(suggestions.growth) <= 100
  }

  // For each n, the fewest figures that the first n can be left as. It's none if they can't all be
  // settled without the next one.
  var fewest: List<Int?> = [0]
  proof none_is_fewest(danced, syllabus, widest)
  for done in 0..danced.size {
    invariant fewest.size == done + 1

    // Each one can be reached, and no set of repairs does better.
    invariant every n in 0..fewest.size { is_fewest(fewest[n], n, danced, syllabus, widest) }

    fewest.push(next_fewest(fewest, danced, syllabus, widest))
  }

  fewest[danced.size] is some(size) and size <= plans.max_entries
}

// The next figure either stays as it is, or is the last of a stretch that's repaired.
fn next_fewest(fewest: [Int?], danced: [Figure], syllabus: [Figure], widest: Size) -> Int? {
  require 1 <= fewest.size <= danced.size
  proved require every n in 0..fewest.size { is_fewest(fewest[n], n, danced, syllabus, widest) }
  claim is_fewest(result, fewest.size, danced, syllabus, widest)

  end = fewest.size
  var best = if danced[end - 1].is_withdrawn() { none } else { fewest[end - 1].map(it => it + 1) }
  for start in max(end - widest, 0)..end {
    invariant if best is some(size) { is_reached(size, end, danced, syllabus, widest) }

    // Nothing that has been tried leaves fewer figures.
    invariant beats_keeping(best, fewest, danced)
    invariant every tried in max(end - widest, 0)..start {
      beats_repairing(best, tried, fewest, danced, syllabus)
    }

    before = fewest[start] else continue
    added = suggestions.shortest_repair(danced, Stretch { start, end }, syllabus) else continue
    proof repairing_reaches(before, added, Stretch { start, end }, danced, syllabus, widest)
    best = min(before + added, best else before + added)
  }

  prove every picked: List<Repair> {
    if settle_first(end, picked, danced, syllabus, widest) {
      best is some(size) and size <= end + picked.sum(suggestions.growth)
    }
  } by {
    none_is_shorter(best, picked, fewest, danced, syllabus, widest)
  }

  best
}
