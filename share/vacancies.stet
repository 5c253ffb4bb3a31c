// Judging whether a figure, or a pair, can take the place of one that a routine loses.
import ./figures { Dance, Figure, Pattern }
import ./gaps { Gap, Passage }

pub type Vacancy { gap: Gap, dance: Dance, lost: Pattern }

pub fn Vacancy.new(danced: [Figure], position: Size) -> Vacancy {
  require position < danced.size

  Figure { dance, pattern, .. } = danced[position]
  Vacancy { gap: Gap(danced, position, position + 1), dance, lost: pattern }
}

pub fn Vacancy.takes(self, figure: Figure) -> Bool {
  @can_start_with(figure)
    and @can_end_with(figure)
    and figure.pattern.beats == @lost.beats
    and figure.pattern.level == @lost.level
}

pub fn Vacancy.takes_pair(self, first: Figure, second: Figure) -> Bool {
  first.pattern.beats + second.pattern.beats == @lost.beats
    and @can_start_with(first)
    and @can_end_with(second)
    and second.can_follow(first)
    and max(first.pattern.level.grade, second.pattern.level.grade) == @lost.level.grade
}

pub fn Vacancy.pairs(self, syllabus: [Figure]) -> List<Passage> {
  claim every passage: Passage { result.has(passage) == @is_pair(passage, syllabus, syllabus) }

  var found = List<Passage>()
  for done, first in syllabus {
    invariant every passage: Passage {
      found.has(passage) == @is_pair(passage, syllabus[..done], syllabus)
    }

    if not @can_start_with(first) { continue }
    seconds = syllabus.filter(it => @takes_pair(first, it))
    found.append(seconds.map(second => Passage { first, second }))
  }

  found
}

spec fn Vacancy.is_pair(self, passage: Passage, firsts: [Figure], seconds: [Figure]) -> Bool {
  passage.second is some(second)
    and firsts.has(passage.first)
    and seconds.has(second)
    and @takes_pair(passage.first, second)
}

pub fn Vacancy.can_start_with(self, figure: Figure) -> Bool {
  @is_taught(figure) and @gap.can_start_with(figure)
}

fn Vacancy.can_end_with(self, figure: Figure) -> Bool {
  @is_taught(figure) and @gap.can_end_with(figure)
}

fn Vacancy.is_taught(self, figure: Figure) -> Bool {
  figure.dance == @dance and not figure.is_withdrawn()
}
