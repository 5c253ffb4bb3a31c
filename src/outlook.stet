// Whether a routine can be repaired, worked out without listing its repairs.
import ../share/figures { Figure }
import ../share/plans
import ../share/stretches { Repair, Stretch }
import ../share/suggestions

// `alone` is for a routine whose withdrawn figures can each be replaced without a neighbor.
pub type Outlook = alone | wider | stuck

pub fn outlook_for(danced: [Figure], syllabus: [Figure]) -> Outlook {
  claim (result is not :stuck)
    == any picks: List<Repair> { suggestions.finish_the_job(picks, danced, syllabus) }

  claim (result is :alone) == any picks: List<Repair> {
    suggestions.finish_the_job(picks, danced, syllabus)
      and every it in picks { it.stretch.end == it.stretch.start + 1 }
  }

  if can_finish(danced, syllabus, 1) { return :alone }
  if can_finish(danced, syllabus, stretches.max_size) { :wider } else { :stuck }
}

// `widest` is the most figures that one repair may take out.
fn can_finish(danced: [Figure], syllabus: [Figure], widest: Size) -> Bool {
  // For each n, the fewest figures that the first n can be left as. It's none if they can't all be
  // settled without the next one.
  var fewest: List<Int?> = [0]
  for _ in danced { fewest.push(next_fewest(fewest, danced, syllabus, widest)) }
  fewest[danced.size] is some(size) and size <= plans.max_entries
}

// The next figure either stays as it is, or is the last of a stretch that's repaired.
fn next_fewest(fewest: [Int?], danced: [Figure], syllabus: [Figure], widest: Size) -> Int? {
  require 1 <= fewest.size <= danced.size

  end = fewest.size
  var best = if danced[end - 1].is_withdrawn() { none } else { fewest[end - 1].map(it => it + 1) }
  for start in max(end - widest, 0)..end {
    before = fewest[start] else continue
    added = suggestions.shortest_repair(danced, Stretch { start, end }, syllabus) else continue
    best = min(before + added, best else before + added)
  }

  best
}
