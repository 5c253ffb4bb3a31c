// Where the cues go when a stretch is replaced.
import calls
import ./figures { Figure }
import ./gaps { Passage }
import ./plans { Cue, Entry }

// An entry that's being replaced. `heir` is the new entry that gets its cue, counting from 0.
pub data Handover { id: Int, heir: Size }

// `danced` has the figure for each of the `replaced` entries.
pub fn handovers(replaced: [Entry], danced: [Figure], passage: Passage) -> List<Handover> {
  require replaced.size == danced.size
  claim result.size == replaced.size
  claim every i in 0..result.size {
    result[i].id == replaced[i].id and result[i].heir == heir_of(danced, i, passage)
  }

  var found = List<Handover>(), beats_before = 0
  for i, figure in danced {
    is_for_second = passage.second is some(second)
      and figure.id != passage.first.id
      and (figure.id == second.id or beats_before >= passage.first.pattern.beats)
    found.push(Handover { id: replaced[i].id, heir: if is_for_second { 1 } else { 0 } })
    beats_before += figure.pattern.beats
  }

  found
}

// Gives each added entry the cues that are handed to it, in place of any that it came with.
pub fn hand_over(replaced: [Entry], handovers: [Handover], added: [Entry]) -> List<Entry> {
  require replaced.size == handovers.size
  claim succeeds == can_hand_over(replaced, handovers, added)
  claim if succeeds { is_handed_over(replaced, handovers, added, result) }
  claim if succeeds { has_cues_of(result, replaced) }

  if handovers.any(it => it.heir >= added.size) {
    fail calls.invalid("Each cue needs a new figure to go to.")
  }

  var cued = List<Entry>()
  for heir, entry in added {
    cue = Cue.of(joined_for(heir, replaced, handovers)) else fail calls.invalid(
      "The cues that would be joined on one figure come to over 120 characters. Drop or shorten a cue, and try again."
    )
    cued.push(Entry { ..entry, cue })
  }

  cued
}

fn joined_for(heir: Int, replaced: [Entry], handovers: [Handover]) -> Text {
  require replaced.size == handovers.size
  claim result == inherited(heir, replaced, handovers).join("; ")

  var parts = List<Text>()
  for i, entry in replaced {
    invariant parts == inherited(heir, replaced[..i], handovers)

    if handovers[i].heir == heir and not entry.cue.is_blank() { parts.push(entry.cue) }
  }

  parts.join("; ")
}

// ## What the claims mean

// A cue follows its figure, or else goes to the one that's being danced as its old one began.
pub spec fn heir_of(danced: [Figure], i: Int, passage: Passage) -> Int {
  require 0 <= i < danced.size

  if danced[i].id == passage.first.id { return 0 }
  second = passage.second else return 0
  if danced[i].id == second.id { return 1 }
  first_beat = danced[..i].sum(it => it.pattern.beats) + 1
  if first_beat <= passage.first.pattern.beats { 0 } else { 1 }
}

// The cues that land on one new entry, in their old order.
pub spec fn inherited(heir: Int, replaced: [Entry], handovers: [Handover]) -> List<Text> {
  last = replaced.last() else return []
  earlier = inherited(heir, replaced[..replaced.size - 1], handovers)
  is_its = handovers.get(replaced.size - 1)?.heir == heir and not last.cue.is_blank()
  if is_its { earlier + [last.cue] } else { earlier }
}

pub spec fn can_hand_over(replaced: [Entry], handovers: [Handover], added: [Entry]) -> Bool {
  every it in handovers { it.heir < added.size } and every heir in 0..added.size {
    inherited(heir, replaced, handovers).join("; ").char_count() <= 120
  }
}

pub spec fn is_handed_over(
  replaced: [Entry],
  handovers: [Handover],
  added: [Entry],
  cued: [Entry],
) -> Bool {
  cued.size == added.size and every heir in 0..added.size {
    cued[heir].id == added[heir].id
      and cued[heir].figure_id == added[heir].figure_id
      and cued[heir].cue == inherited(heir, replaced, handovers).join("; ")
  }
}

// Whether each cue in `was` can still be read, whole, somewhere in `now`.
pub spec fn has_cues_of(now: [Entry], was: [Entry]) -> Bool {
  every lost in was {
    lost.cue.is_blank() or any entry in now { entry.cue.contains(lost.cue) }
  }
}
