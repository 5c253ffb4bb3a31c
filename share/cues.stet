// Where the cues go when a stretch is replaced.
import calls
import ./cue_counts
import ./figures { Figure }
import ./gaps { Passage }
import ./plans { Cue, Entry }

// An entry that's being replaced. `heir` is the new entry that gets its cue, counting from 0.
pub data Handover { id: Int, heir: Size }

// `danced` has the figure for each of the `replaced` entries.
pub fn handovers(replaced: [Entry], danced: [Figure], passage: Passage) -> List<Handover> {
  require replaced.size == danced.size
  claim result.map(it => it.id) == replaced.map(it => it.id)
  claim heirs_in(result) == heirs_for(danced, passage)

  var found = List<Handover>(), beats_before = 0
  for i, figure in danced {
    invariant beats_before == danced[..i].sum(it => it.pattern.beats)
    invariant found.size == i and every done in 0..i {
      found[done].id == replaced[done].id and found[done].heir == heir_of(danced, done, passage)
    }

    is_for_second = passage.second is some(second)
      and figure.id != passage.first.id
      and (figure.id == second.id or beats_before >= passage.first.pattern.beats)
    found.push(Handover { id: replaced[i].id, heir: if is_for_second { 1 } else { 0 } })
    beats_before += figure.pattern.beats
  }

  found
}

// Gives each added entry the cues that are handed to it, in place of any that it came with.
pub fn hand_over(replaced: [Entry], handovers: [Handover], added: [Entry]) -> List<Entry> {
  require replaced.size == handovers.size
  claim succeeds == can_hand_over(replaced, heirs_in(handovers), added.size)
  claim if succeeds { is_handed_over(replaced, heirs_in(handovers), added, result) }

  // No cue is lost, and none is made up.
  claim if succeeds { cue_counts.keeps_each(replaced, result) }
  claim if succeeds {
    every it in result { is_made_of(it.cue, replaced) }
  }

  if handovers.any(it => it.heir >= added.size) {
    fail calls.invalid("Each cue needs a new figure to go to.")
  }

  var cued = List<Entry>()
  for heir, entry in added {
    invariant every it in cued { is_made_of(it.cue, replaced) }

    joined = joined_for(heir, replaced, handovers)
    cue = Cue.of(joined) else fail calls.invalid(
      "One figure would get “{joined}”, which is over 120 characters. Drop or shorten a cue, and try again."
    )
    cued.push(Entry { ..entry, cue })
  }

  proof cue_counts.handing_over(replaced, heirs_in(handovers), cued)
  cued
}

fn joined_for(heir: Int, replaced: [Entry], handovers: [Handover]) -> Text {
  require replaced.size == handovers.size
  claim result == cue_of(heir, replaced, heirs_in(handovers))
  claim is_made_of(result, replaced)

  var parts = List<Text>()
  for i, entry in replaced {
    invariant parts == inherited(heir, replaced[..i], heirs_in(handovers))

    if handovers[i].heir == heir and not entry.cue.is_blank() { parts.push(entry.cue) }
  }

  prove are_cues_in(parts, replaced)
  parts.join("; ")
}

// ## What the claims mean

pub spec fn heirs_in(handovers: [Handover]) -> List<Int> { handovers.map(it => Int(it.heir)) }

pub spec fn heirs_for(danced: [Figure], passage: Passage) -> List<Int> {
  range_list(0, danced.size).map(i => heir_of(danced, i, passage))
}

// A cue follows its figure, or else goes to the one that's being danced as its old one began.
spec fn heir_of(danced: [Figure], i: Int, passage: Passage) -> Int {
  figure = danced.get(i) else return 0
  second = passage.second else return 0
  if figure.id == passage.first.id { return 0 }
  if figure.id == second.id { return 1 }
  first_beat = danced[..i].sum(it => it.pattern.beats) + 1
  if first_beat <= passage.first.pattern.beats { 0 } else { 1 }
}

// The cues that land on one new entry, in their old order.
pub spec fn inherited(heir: Int, replaced: [Entry], heirs: [Int]) -> List<Text> {
  last = replaced.last() else return []
  earlier = inherited(heir, replaced[..replaced.size - 1], heirs)
  is_its = heirs.get(replaced.size - 1) == heir and not last.cue.is_blank()
  if is_its { earlier + [last.cue] } else { earlier }
}

pub spec fn cue_of(heir: Int, replaced: [Entry], heirs: [Int]) -> Text {
  inherited(heir, replaced, heirs).join("; ")
}

// `count` is the number of new entries.
pub spec fn can_hand_over(replaced: [Entry], heirs: [Int], count: Int) -> Bool {
  every heir in heirs { heir < count }
    and every heir in 0..count { cue_of(heir, replaced, heirs).char_count() <= 120 }
}

pub spec fn is_handed_over(replaced: [Entry], heirs: [Int], added: [Entry], cued: [Entry]) -> Bool {
  cued.size == added.size and every heir in 0..added.size {
    cued[heir].id == added[heir].id
      and cued[heir].figure_id == added[heir].figure_id
      and cued[heir].cue == cue_of(heir, replaced, heirs)
  }
}

// Whether `now` has no cue but those in `was`, alone or joined. So a repair that's given only
// released cues shows students no other.
pub spec fn has_only_cues_of(now: [Entry], was: [Entry]) -> Bool {
  every entry in now { was.has(entry) or is_made_of(entry.cue, was) }
}

pub spec fn is_made_of(cue: Text, entries: [Entry]) -> Bool {
  any parts: List<Text> { are_cues_in(parts, entries) and parts.join("; ") == cue }
}

spec fn are_cues_in(parts: [Text], entries: [Entry]) -> Bool {
  every part in parts {
    part != "" and any entry in entries { entry.cue == part }
  }
}

pub proof fn made_of_more(cue: Text, few: [Entry], all: [Entry]) {
  require is_made_of(cue, few) and every entry in few { entry.cue == "" or all.has(entry) }

  claim is_made_of(cue, all)

  prove every parts: List<Text> {
    if are_cues_in(parts, few) { are_cues_in(parts, all) }
  }
}
