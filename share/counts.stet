// Where each figure of a routine falls in the music.
import ./figures { Dance, Figure }

// A run of beats, which includes both ends. A routine begins on beat 1 of bar 1.
pub data Span { first: Int, last: Int }

pub fn Span.has(self, beat: Int?) -> Bool { beat is some(number) and @first <= number <= @last }

pub fn spans(danced: [Figure]) -> List<Span> {
  claim result.size == danced.size

  // No beat is skipped or counted twice, and each figure gets as many as it takes.
  claim every i in 0..result.size {
    result[i].first == (if i == 0 { 1 } else { result[i - 1].last + 1 })
      and result[i].last - result[i].first + 1 == danced[i].pattern.beats
  }

  var found = List<Span>(), counted = 0
  for figure in danced {
    found.push(Span { first: counted + 1, last: counted + figure.pattern.beats })
    counted += figure.pattern.beats
  }

  found
}

pub fn total_beats(danced: [Figure]) -> Int { danced.sum(it => it.pattern.beats) }

pub fn bar_of(beat: Int, dance: Dance) -> Int { beat.ceil_div(dance.beats_per_bar) }

// What a teacher calls out on this beat. Those before beat 1 count the dancers in.
pub fn count_of(beat: Int, dance: Dance) -> Int { (beat - 1).floor_mod(dance.beats_per_bar) + 1 }

pub fn Span.beats_text(self) -> Text { range_text("Beat", @first, @last) }

pub fn Span.bars_text(self, dance: Dance) -> Text {
  range_text("Bar", bar_of(@first, dance), bar_of(@last, dance))
}

fn range_text(noun: Str, first: Int, last: Int) -> Text {
  if first == last { "{noun} {first}" } else { "{noun}s {first}–{last}" }
}

pub fn in_beats(beats: Int) -> Text { beats.with_noun("beat", "beats") }

pub fn in_bars(beats: Int, dance: Dance) -> Text {
  bars = (beats / dance.beats_per_bar).with_noun("bar", "bars")
  spare = beats % dance.beats_per_bar
  if spare == 0 { bars } else { "{bars} and {in_beats(spare)}" }
}
