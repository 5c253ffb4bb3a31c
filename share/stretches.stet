// The part of a routine that a repair takes out.
import ./figures { Figure }
import ./gaps { Passage }

pub const max_size = 3

// The figures at `start..end`, which leaves out the one at `end`.
pub data Stretch { start: Size, end: Size }

pub fn Stretch.size(self) -> Int { @end - @start }
pub fn Stretch.has(self, position: Int) -> Bool { @start <= position < @end }
pub fn Stretch.overlaps(self, other: Stretch) -> Bool { @start < other.end and other.start < @end }

// Whether a repair may take this out.
pub fn Stretch.is_damaged(self, danced: [Figure]) -> Bool {
  1 <= @size() <= max_size
    and @end <= danced.size
    and danced[@start..@end].any(it => it.is_withdrawn())
}

pub fn alone(position: Size) -> Stretch { Stretch { start: position, end: position + 1 } }

// The stretches that have this position and a neighbor too, in a routine of this size.
pub fn wider(position: Size, size: Size) -> List<Stretch> {
  claim every it: Stretch { result.has(it) == is_wider(it, position, size) }

  var found = List<Stretch>()
  for start in max(position + 1 - max_size, 0)..position + 1 {
    for end in max(position + 1, start + 2)..min(start + max_size, size) + 1 {
      invariant every it: Stretch {
        found.has(it) == ((it.start, it.end) < (start, end) and is_wider(it, position, size))
      }

      found.push(Stretch { start, end })
    }
  }

  found
}

// A passage to put in place of a stretch.
pub data Repair { stretch: Stretch, passage: Passage }

// At either end of a routine, other feet and holds fit too. But couples dance on repeat, so the
// teacher is told.
pub fn Repair.starts_differently(self, danced: [Figure]) -> Bool {
  @stretch.start == 0 and @passage.first.pattern.start != danced.first()?.pattern.start
}

pub fn Repair.ends_differently(self, danced: [Figure]) -> Bool {
  @stretch.end == danced.size and @passage.last().pattern.end != danced.last()?.pattern.end
}

// Whether a new figure would stand next to the same figure.
pub fn Repair.repeats_a_figure(self, danced: [Figure]) -> Bool {
  @passage.first.id == danced.get(@stretch.start - 1)?.id
    or @passage.first.id == @passage.second?.id
    or @passage.last().id == danced.get(@stretch.end)?.id
}

// ## What the claims mean

spec fn is_wider(stretch: Stretch, position: Int, size: Int) -> Bool {
  stretch.start <= position < stretch.end <= size and 2 <= stretch.end - stretch.start <= 3
}

// Whether each of these ends before any later one starts.
pub spec fn are_in_order(chosen: [Stretch]) -> Bool {
  every j in 0..chosen.size {
    every i in 0..j { chosen[i].end <= chosen[j].start }
  }
}

// Whether these are in order, and leave no withdrawn figure outside them.
pub spec fn settle(chosen: [Stretch], danced: [Figure]) -> Bool {
  are_in_order(chosen) and every position in 0..danced.size {
    danced[position].withdrawal is none or any it in chosen { it.start <= position < it.end }
  }
}
