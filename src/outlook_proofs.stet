// What the proofs of outlook.stet need.
part of outlook

// Whether these repairs settle the first n figures, and touch no others.
spec fn settle_first(
  n: Int,
  picked: [Repair],
  danced: [Figure],
  syllabus: [Figure],
  widest: Int,
) -> Bool {
  0 <= n <= danced.size
    and every it in picked {
      suggestions.is_repair(it, danced, syllabus)
        and it.stretch.start < it.stretch.end <= n
        and it.stretch.end - it.stretch.start <= widest
    }
    and every j in 0..picked.size {
      every i in 0..j { picked[i].stretch.end <= picked[j].stretch.start }
    }
    and every position in 0..n {
      danced[position].withdrawal is none
        or any it in picked { it.stretch.start <= position < it.stretch.end }
    }
}

// Whether they do that, and leave this many figures in their place.
spec fn leave(
  size: Int,
  n: Int,
  picked: [Repair],
  danced: [Figure],
  syllabus: [Figure],
  widest: Int,
) -> Bool {
  settle_first(n, picked, danced, syllabus, widest)
    and picked.size <= n
    and n + picked.sum(suggestions.growth) == size
}

spec fn is_reached(size: Int, n: Int, danced: [Figure], syllabus: [Figure], widest: Int) -> Bool {
  any picked: List<Repair> { leave(size, n, picked, danced, syllabus, widest) }
}

spec fn is_fewest(fewest: Int?, n: Int, danced: [Figure], syllabus: [Figure], widest: Int) -> Bool {
  (if fewest is some(size) { is_reached(size, n, danced, syllabus, widest) })
    and every picked: List<Repair> {
      if settle_first(n, picked, danced, syllabus, widest) {
        fewest is some(size) and size <= n + picked.sum(suggestions.growth)
      }
    }
}

spec fn beats_keeping(best: Int?, fewest: [Int?], danced: [Figure]) -> Bool {
  require 1 <= fewest.size <= danced.size

  if danced[fewest.size - 1].withdrawal is none and fewest[fewest.size - 1] is some(before) {
    best is some(size) and size <= before + 1
  }
}

spec fn beats_repairing(
  best: Int?,
  start: Int,
  fewest: [Int?],
  danced: [Figure],
  syllabus: [Figure],
) -> Bool {
  require 0 <= start < fewest.size <= danced.size

  every repair: Repair {
    if repair.stretch.start == start
        and repair.stretch.end == fewest.size
        and suggestions.is_repair(repair, danced, syllabus)
        and fewest[start] is some(before) {
      best is some(size) and size <= before + repair.passage.size()
    }
  }
}

proof fn reaches(
  size: Int,
  n: Int,
  picked: List<Repair>,
  danced: [Figure],
  syllabus: [Figure],
  widest: Int,
) {
  require leave(size, n, picked, danced, syllabus, widest)

  claim is_reached(size, n, danced, syllabus, widest)
}

proof fn none_is_fewest(danced: [Figure], syllabus: [Figure], widest: Int) {
  claim is_fewest(0, 0, danced, syllabus, widest)

  reaches(0, 0, [], danced, syllabus, widest)
}

proof fn repairing_reaches(
  before: Int,
  added: Int,
  stretch: Stretch,
  danced: [Figure],
  syllabus: [Figure],
  widest: Int,
) {
  require is_reached(before, stretch.start, danced, syllabus, widest)
    and stretch.end - stretch.start <= widest
  require any passage: Passage {
    suggestions.is_repair(Repair { stretch, passage }, danced, syllabus) and passage.size() == added
  }

  claim is_reached(before + added, stretch.end, danced, syllabus, widest)

  prove every picked: List<Repair> {
    if leave(before, stretch.start, picked, danced, syllabus, widest) {
      is_reached(before + added, stretch.end, danced, syllabus, widest)
    }
  } by {
    prove every passage: Passage {
      if suggestions.is_repair(Repair { stretch, passage }, danced, syllabus)
          and passage.size() == added {
        is_reached(before + added, stretch.end, danced, syllabus, widest)
      }
    } by {
      one_more(before, picked, Repair { stretch, passage }, danced, syllabus, widest)
    }
  }
}

proof fn one_more(
  before: Int,
  picked: List<Repair>,
  repair: Repair,
  danced: [Figure],
  syllabus: [Figure],
  widest: Int,
) {
  require leave(before, repair.stretch.start, picked, danced, syllabus, widest)
  require suggestions.is_repair(repair, danced, syllabus)
    and repair.stretch.end - repair.stretch.start <= widest

  claim is_reached(before + repair.passage.size(), repair.stretch.end, danced, syllabus, widest)

  reaches(
    before + repair.passage.size(),
    repair.stretch.end,
    picked + [repair],
    danced,
    syllabus,
    widest,
  )
}

// Any repairs that settle the next figure too either leave it, or end with one that takes it out.
proof fn none_is_shorter(
  best: Int?,
  picked: List<Repair>,
  fewest: [Int?],
  danced: [Figure],
  syllabus: [Figure],
  widest: Int,
) {
  spec end = fewest.size

  require 1 <= end <= danced.size and settle_first(end, picked, danced, syllabus, widest)
  require every n in 0..end { is_fewest(fewest[n], n, danced, syllabus, widest) }
  require beats_keeping(best, fewest, danced)
  require every start in max(end - widest, 0)..end {
    beats_repairing(best, start, fewest, danced, syllabus)
  }

  claim best is some(size) and size <= end + picked.sum(suggestions.growth)

  if picked.last() is some(last) and last.stretch.end == end {
    spec earlier = picked[..picked.size - 1]
    prove settle_first(last.stretch.start, earlier, danced, syllabus, widest)
  }
}
