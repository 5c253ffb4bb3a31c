// The rule that no cue is lost. Every claim that says so uses `keeps_each`, and only claims and
// proofs use this file.
import ./cues
import ./plans { Entry }

// Whether `now` has each cue, alone or joined to others, at least as many times as `was` did.
pub spec fn keeps_each(was: [Entry], now: [Entry]) -> Bool {
  every cue: Text { times_on(now, cue) >= times_on(was, cue) }
}

pub spec fn times_on(entries: [Entry], cue: Text) -> Int {
  entries.sum(it => times_in(it.cue, cue))
}

// "Rise" is in "Rise; Rise" twice, and isn't in "Rise late". A cue may have semicolons of its own,
// so it's counted wherever all of its phrases stand together. One that's only spaces counts as
// none.
pub spec fn times_in(text: Text, cue: Text) -> Int {
  claim result >= 0

  if is_blank(text) { 0 } else { runs(phrases(text), phrases(cue)) }
}

// This is `Str.is_blank`, for a text of any length.
spec fn is_blank(text: Text) -> Bool {
  every char in utf8_chars(text) { is_blank_char(char) }
}

// The space makes the first phrase like those that follow a "; ".
spec fn phrases(text: Text) -> List<List<u8>> { (" " + text).bytes.parts(';') }

spec fn runs(all: [List<u8>], wanted: [List<u8>]) -> Int {
  claim result >= 0

  if all.is_empty() { return 0 }
  is_here = wanted.size <= all.size and all[..wanted.size] == wanted
  Int(is_here) + runs(all[1..], wanted)
}

// ## The count means what it should

// A lost cue is noticed wherever it stood, whatever the other figures' cues say.
pub proof fn no_loss_passes(before: [Entry], lost: Entry, after: [Entry]) {
  require not lost.cue.is_blank()

  claim not keeps_each(before + [lost] + after, before + after)

  prove times_in(lost.cue, lost.cue) >= 1
  prove times_on(before + [lost] + after, lost.cue) > times_on(before + after, lost.cue)
}

// A cue that's kept can be read, whole, on some figure. So no other claim has to say that.
pub proof fn kept_cues_can_be_read(was: [Entry], now: [Entry], kept: Entry) {
  require keeps_each(was, now) and was.has(kept) and not kept.cue.is_blank()

  claim any entry in now { entry.cue.contains(kept.cue) }

  prove times_in(kept.cue, kept.cue) >= 1
  prove times_on(was, kept.cue) >= 1
  prove times_on(now, kept.cue) >= 1
  prove every entry in now {
    times_in(entry.cue, kept.cue) == 0 or entry.cue.contains(kept.cue)
  } by {
    counted_cue_is_there(entry.cue, kept.cue)
  }
}

proof fn counted_cue_is_there(text: Text, cue: Text) {
  claim times_in(text, cue) == 0 or text.contains(cue)

  parts_rejoin((" " + text).bytes, phrases(text), [';'])
  parts_rejoin((" " + cue).bytes, phrases(cue), [';'])
  run_is_there(phrases(text), phrases(cue))
}

proof fn run_is_there(all: [List<u8>], wanted: [List<u8>]) {
  require wanted.size > 0

  claim runs(all, wanted) == 0 or all.join([';']).contains(wanted.join([';']))

  if all.size > 0 { run_is_there(all[1..], wanted) }
}

// ## Replacing one part of a routine loses none from the rest

pub proof fn splicing(before: [Entry], was: [Entry], now: [Entry], after: [Entry]) {
  require keeps_each(was, now)

  claim keeps_each(before + was + after, before + now + after)
}

// ## Joining loses none

proof fn runs_add_up(first: [List<u8>], second: [List<u8>], wanted: [List<u8>]) {
  claim runs(first + second, wanted) >= runs(first, wanted) + runs(second, wanted)

  if first.size > 0 {
    runs_add_up(first[1..], second, wanted)
    prove (first + second)[1..] == first[1..] + second
  }
}

proof fn joining_two(first: Text, second: Text, cue: Text) {
  claim times_in(first + "; " + second, cue) >= times_in(first, cue) + times_in(second, cue)

  parts_join((" " + first).bytes, ';', (" " + second).bytes)
  prove (" " + (first + "; " + second)).bytes == (" " + first).bytes + [';'] + (" " + second).bytes
  prove phrases(first + "; " + second) == phrases(first) + phrases(second)
  runs_add_up(phrases(first), phrases(second), phrases(cue))
  utf8_chars_join(first.bytes, "; ".bytes)
  utf8_chars_join((first + "; ").bytes, second.bytes)
  prove not is_blank(first + "; " + second)
}

proof fn joining(parts: [Text], cue: Text) {
  claim times_in(parts.join("; "), cue) >= parts.sum(it => times_in(it, cue))

  if parts.size > 1 {
    spec last = parts.size - 1
    joining(parts[..last], cue)
    joining_two(parts[..last].join("; "), parts[last], cue)
    prove parts.join("; ") == parts[..last].join("; ") + "; " + parts[last]
  }
}

// ## Nor does handing over

// How many times the cue is on those of the `replaced` entries whose heirs come before `end`.
spec fn times_before(end: Int, replaced: [Entry], heirs: [Int], cue: Text) -> Int {
  last = replaced.last() else return 0
  earlier = times_before(end, replaced[..replaced.size - 1], heirs, cue)
  is_counted = heirs.get(replaced.size - 1) is some(heir) and 0 <= heir < end
  if is_counted { earlier + times_in(last.cue, cue) } else { earlier }
}

proof fn heirs_share_all(heir: Int, replaced: [Entry], heirs: [Int], cue: Text) {
  require heir >= 0 and replaced.size <= heirs.size

  spec so_far = times_before(heir, replaced, heirs, cue)
  claim if heir == 0 { so_far == 0 }
  claim times_before(heir + 1, replaced, heirs, cue)
    == so_far + cues.inherited(heir, replaced, heirs).sum(it => times_in(it, cue))
  claim if every it in heirs { 0 <= it < heir } { so_far == times_on(replaced, cue) }

  if replaced.size > 0 {
    heirs_share_all(heir, replaced[..replaced.size - 1], heirs, cue)
  }
}

proof fn heirs_keep_theirs(replaced: [Entry], heirs: [Int], cued: [Entry], cue: Text) {
  require replaced.size == heirs.size
  require every heir in 0..cued.size { cued[heir].cue == cues.cue_of(heir, replaced, heirs) }

  claim times_on(cued, cue) >= times_before(cued.size, replaced, heirs, cue)

  heirs_share_all(max(cued.size - 1, 0), replaced, heirs, cue)
  if cued.size > 0 {
    heirs_keep_theirs(replaced, heirs, cued[..cued.size - 1], cue)
    joining(cues.inherited(cued.size - 1, replaced, heirs), cue)
  }
}

pub proof fn handing_over(replaced: [Entry], heirs: [Int], cued: [Entry]) {
  require replaced.size == heirs.size and every heir in heirs { 0 <= heir < cued.size }
  require every heir in 0..cued.size { cued[heir].cue == cues.cue_of(heir, replaced, heirs) }

  claim keeps_each(replaced, cued)

  prove every cue: Text { times_on(cued, cue) >= times_on(replaced, cue) } by {
    heirs_keep_theirs(replaced, heirs, cued, cue)
    heirs_share_all(cued.size, replaced, heirs, cue)
  }
}
