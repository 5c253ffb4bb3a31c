// Finding one or two figures that join up with what's on either side of a place in a routine.
import ./figures { Figure, Level, Stance }

// `from` is none at the start of a routine, and `to` is none at its end. Anything fits there.
pub data Gap { from: Stance?, to: Stance? }

// The gap that would be left if the figures at `start..end` were taken out.
pub fn Gap.new(danced: [Figure], start: Size, end: Int) -> Gap {
  Gap { from: danced.get(start - 1)?.pattern.end, to: danced.get(end)?.pattern.start }
}

pub fn Gap.can_start_with(self, figure: Figure) -> Bool {
  @from is none or @from == figure.pattern.start
}

pub fn Gap.can_end_with(self, figure: Figure) -> Bool { @to is none or @to == figure.pattern.end }

// One figure, or two in a row.
pub data Passage { first: Figure, second: Figure? = none }

pub fn Passage.last(self) -> read Figure { @second else @first }

pub fn Passage.size(self) -> Int {
  if @second is none { 1 } else { 2 }
}

pub fn Passage.beats(self) -> Int { @first.pattern.beats + (@second?.pattern.beats else 0) }

// A passage is as hard as its harder figure.
pub fn Passage.level(self) -> Level {
  (one, other) = (@first.pattern.level, @last().pattern.level)
  if other.grade > one.grade { other } else { one }
}

pub fn Passage.figures(self) -> List<Figure> {
  if @second is some(second) { [@first, second] } else { [@first] }
}

pub fn Passage.ids(self) -> List<Text> { @figures().map(it => it.id) }
pub fn Passage.name(self) -> Text { @figures().map(it => it.name).join(", then ") }

// Returns every way to fill the gap from `offered`, with the single figures first.
pub fn Gap.fillers(self, offered: [Figure]) -> List<Passage> {
  claim every passage: Passage {
    result.has(passage)
      == (offered.has(passage.first)
        and @can_start_with(passage.first)
        and @can_end_with(passage.last())
        and if passage.second is some(second) {
          offered.has(second) and second.can_follow(passage.first)
        })
  }

  openers = offered.filter(it => @can_start_with(it))
  closers = offered.filter(it => @can_end_with(it))
  singles = openers.filter(it => @can_end_with(it)).map(first => Passage { first })
  singles + pairs(openers, closers)
}

fn pairs(openers: [Figure], closers: [Figure]) -> List<Passage> {
  claim every passage: Passage {
    result.has(passage) == is_pair_from(passage, openers, closers)
  }

  var found = List<Passage>()
  for done, first in openers {
    invariant every passage: Passage {
      found.has(passage) == is_pair_from(passage, openers[..done], closers)
    }

    found.append(closers
      .filter(it => it.can_follow(first))
      .map(second => Passage { first, second }))
  }

  found
}

spec fn is_pair_from(passage: Passage, openers: [Figure], closers: [Figure]) -> Bool {
  passage.second is some(second)
    and openers.has(passage.first)
    and closers.has(second)
    and second.can_follow(passage.first)
}
