// Judging whether a figure, or a pair, can take the place of a stretch.
import ./figures { Dance, Figure }
import ./gaps { Gap, Passage }
import ./stretches { Stretch }

// `grade` is that of the stretch's hardest figure.
pub type Vacancy { gap: Gap, dance: Dance, beats: Int, grade: Int, first_id: Text, last_id: Text }

pub fn Vacancy.new(danced: [Figure], stretch: Stretch) -> Vacancy {
  require stretch.start < stretch.end <= danced.size

  lost = danced[stretch.start..stretch.end]
  Vacancy {
    gap: Gap(danced, stretch.start, stretch.end),
    dance: lost[0].dance,
    beats: lost.sum(it => it.pattern.beats),
    grade: lost.map(it => it.pattern.level.grade).max() else panic("a stretch has a figure"),
    first_id: lost[0].id,
    last_id: lost[lost.size - 1].id,
  }
}

pub fn Vacancy.takes_passage(self, passage: Passage) -> Bool {
  second = passage.second else return @takes(passage.first)
  @takes_pair(passage.first, second)
}

pub fn Vacancy.takes(self, figure: Figure) -> Bool {
  @can_start_with(figure)
    and @can_end_with(figure)
    and figure.pattern.beats == @beats
    and figure.pattern.level.grade == @grade
}

pub fn Vacancy.takes_pair(self, first: Figure, second: Figure) -> Bool {
  first.pattern.beats + second.pattern.beats == @beats
    and @can_start_with(first)
    and @can_end_with(second)
    and second.can_follow(first)
    and max(first.pattern.level.grade, second.pattern.level.grade) == @grade
}

pub fn Vacancy.pairs(self, syllabus: [Figure]) -> List<Passage> {
  claim every passage: Passage { result.has(passage) == @is_pair(passage, syllabus, syllabus) }

  var found = List<Passage>()
  for done, first in syllabus {
    invariant every passage: Passage {
      found.has(passage) == @is_pair(passage, syllabus[..done], syllabus)
    }

    if not @can_start_with(first) { continue }
    seconds = syllabus.filter(it => @takes_pair(first, it))
    found.append(seconds.map(second => Passage { first, second }))
  }

  found
}

spec fn Vacancy.is_pair(self, passage: Passage, firsts: [Figure], seconds: [Figure]) -> Bool {
  passage.second is some(second)
    and firsts.has(passage.first)
    and seconds.has(second)
    and @takes_pair(passage.first, second)
}

// A repair that began or ended with the figure that's already there would only be a shorter one.
pub fn Vacancy.can_start_with(self, figure: Figure) -> Bool {
  @is_taught(figure) and @gap.can_start_with(figure) and figure.id != @first_id
}

fn Vacancy.can_end_with(self, figure: Figure) -> Bool {
  @is_taught(figure) and @gap.can_end_with(figure) and figure.id != @last_id
}

fn Vacancy.is_taught(self, figure: Figure) -> Bool {
  figure.dance == @dance and not figure.is_withdrawn()
}
