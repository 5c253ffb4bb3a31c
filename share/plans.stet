// A plan is what a teacher has arranged: a routine's figures in order. The server saves each change
// to one, and the page makes the same change at once, so as not to wait for the answer.
import calls
import ./cue_counts
import ./cues { Handover }
import ./figures { Dance, Level, Note }
import ./stretches { Stretch }

pub const max_entries = 100

pub type Title = Text
  where not it.is_blank() and it.char_count() <= 80, "Enter a title of up to 80 characters."

// A word of advice about one figure in a routine, such as "into the corner".
pub type Cue = Text where it.char_count() <= 120, "Keep the cue to 120 characters."

// One place in a routine. It has an id of its own, since a figure may be danced several times.
pub data Entry { key id: Int, figure_id: Text, cue: Cue = "" }

pub data Heading { title: Title, level: Level = :bronze, note: Note = "" }

pub data Plan { dance: Dance, heading: Heading, entries: List<Entry> = [] }

pub fn Plan.has_figure(self, figure_id: Str) -> Bool {
  @entries.any(it => it.figure_id == figure_id)
}

// How many more figures it can take.
pub fn Plan.room(self) -> Int { max_entries - @entries.size }

// The ids are random, so that two people who edit one plan don't choose the same.
pub fn new_entries(figure_ids: [Text], beside: [Entry] = []) -> List<Entry> {
  claim result.size == figure_ids.size
  claim every i in 0..result.size { result[i].figure_id == figure_ids[i] and result[i].cue == "" }
  claim have_own_ids(result) and every entry in result { not has_id(beside, entry.id) }

  var added = List<Entry>()
  while added.size < figure_ids.size {
    id = Random.below(1 << 50)
    if beside.any(it => it.id == id) or added.any(it => it.id == id) { continue }
    added.push(Entry { id, figure_id: figure_ids[added.size] })
  }

  added
}

pub fn check_size(size: Int) {
  if size > max_entries {
    fail calls.invalid("A routine can have up to {max_entries} figures.")
  }
}

// A change names entries by id, so it means the same after someone else's change. A `before` of
// none is the end of the routine. `earlier` has the ids that came before a removed entry. It goes
// back after the last of those that's left, or else at the start. A replacement only says where
// each cue goes, so the one that moves is the cue as it's saved, and not as some screen showed it.
pub type Change =
  | insert(added: List<Entry>, before: Int?)
  | replace(handovers: List<Handover>, added: List<Entry>)
  | move(id: Int, before: Int?)
  | remove(id: Int)
  | restore(entry: Entry, earlier: List<Int>)

pub fn Plan.changed(self, change: Change) -> Plan {
  claim if succeeds { result.dance == @dance and result.heading == @heading }
  claim if succeeds { is_outcome(change, @entries, result.entries) }
  claim if have_own_ids(@entries) { succeeds == can_be_made(change, @entries) }
  claim if succeeds and have_own_ids(@entries) { have_own_ids(result.entries) }
  claim if succeeds and @entries.size <= 100 { result.entries.size <= 100 }

  // The harm that a change must never do is to lose, alter or reorder an entry that it doesn't
  // name.
  claim if succeeds {
    result.entries.filter(it => not change.names(it.id))
      == @entries.filter(it => not change.names(it.id))
  }

  // Nor does it lose the cue of one that it names, unless that's taken out with nothing in its
  // place. A replacement may join it to others.
  claim if succeeds and change is not :remove(_) { cue_counts.keeps_each(@entries, result.entries) }

  var plan = copy self
  match change {
    :insert(added, before) => plan.insert(plan.position_of(before), added)
    :replace(handovers, added) => plan.replace(handovers, added)
    :move(id, before) => {
      entry = plan.entries.remove(plan.position_of(id))
      plan.insert(plan.position_of(before), [entry])
    }
    :remove(id) => plan.entries.retain(it => it.id != id)
    :restore(entry, earlier) => plan.insert(plan.position_after(earlier), [entry])
  }

  plan
}

fn Plan.position_of(self, id: Int?) -> Int {
  if id is none { return @entries.size }
  @entries.find_where(it => it.id == id) else fail just_changed()
}

fn just_changed() -> calls.CallError {
  calls.invalid("That part of the routine has just been changed. Have another look.")
}

// Where these entries are, if they stand together and in this order.
pub fn Plan.stretch_of(self, ids: [Int]) -> Stretch? {
  claim (result is none) == not stand_together(ids, @entries)
  claim if result is some(stretch) {
    stretch.start == @entries.find_where(it => it.id == ids[0])
      and stretch.end == stretch.start + ids.size
  }

  first = try ids.first()
  start = try @entries.find_where(it => it.id == first)
  end = start + ids.size
  if end > @entries.size or @entries[start..end].map(it => it.id) != ids { return none }
  Stretch { start, end }
}

fn Plan.replace(edit self, handovers: [Handover], added: [Entry]) {
  spec was = old @entries
  spec change = Change.replace(handovers, added)
  claim @dance == old @dance and @heading == old @heading
  claim if have_own_ids(was) { succeeds == can_be_made(change, was) }
  claim if succeeds {
    is_replaced(handovers, added, was, @entries) and @entries.size <= 100
  }

  claim if succeeds and have_own_ids(was) { have_own_ids(@entries) }
  claim if succeeds { cue_counts.keeps_each(was, @entries) }
  claim if succeeds {
    @entries.filter(it => not change.names(it.id)) == was.filter(it => not change.names(it.id))
  }

  Stretch { start, end } = @stretch_of(handovers.map(it => it.id)) else fail just_changed()
  cued = cues.hand_over(@entries[start..end], handovers, added)
  @entries.remove_range(start, end)
  @insert(start, cued)
  proof replacing_keeps_the_rest(change, was, start, end, cued, @entries)
}

fn Plan.position_after(self, ids: [Int]) -> Int {
  claim 0 <= result <= @entries.size and is_after_last_of(ids, @entries, result)

  for i, id in reverse ids {
    invariant every later in i + 1..ids.size { not has_id(@entries, ids[later]) }

    if @entries.find_where(it => it.id == id) is some(position) { return position + 1 }
  }

  0
}

fn Plan.insert(edit self, position: Int, added: [Entry]) {
  require 0 <= position <= @entries.size

  spec was = old @entries
  claim @dance == old @dance and @heading == old @heading
  claim if succeeds { @entries == was[..position] + added + was[position..] }
  claim succeeds
    == (was.size + added.size <= 100
      and have_own_ids(added)
      and every entry in added { not has_id(was, entry.id) })

  check_size(@entries.size + added.size)
  for offset, entry in added {
    invariant @entries == was[..position] + added[..offset] + was[position..]
    invariant have_own_ids(added[..offset])
    invariant every i in 0..offset { not has_id(was, added[i].id) }

    if @entries.any(it => it.id == entry.id) {
      fail calls.invalid("That's in the routine already.")
    }

    @entries.insert(position + offset, entry)
  }
}

// ## What the claims mean

pub spec fn has_id(entries: [Entry], id: Int) -> Bool {
  any entry in entries { entry.id == id }
}

pub spec fn have_own_ids(entries: [Entry]) -> Bool {
  every j in 0..entries.size {
    every i in 0..j { entries[i].id != entries[j].id }
  }
}

pub spec fn stand_together(ids: [Int], entries: [Entry]) -> Bool {
  ids.size > 0
    and entries.find_where(it => it.id == ids[0]) is some(at)
    and every i in 0..ids.size { entries.get(at + i)?.id == ids[i] }
}

// Whether the change adds, moves or removes the entry with this id.
pub spec fn Change.names(self, entry_id: Int) -> Bool {
  match self {
    :insert(added, _) => has_id(added, entry_id)
    :replace(handovers, added) => handovers.any(it => it.id == entry_id) or has_id(added, entry_id)
    :move(id, _) | :remove(id) => id == entry_id
    :restore(entry, _) => entry.id == entry_id
  }
}

// Whether `now` is just what the change asks for.
pub spec fn is_outcome(change: Change, was: [Entry], now: [Entry]) -> Bool {
  match change {
    :insert(added, before) => is_inserted(added, before, was, now)
    :replace(handovers, added) => is_replaced(handovers, added, was, now)
    :move(id, before) => was.find_where(it => it.id == id) is some(at)
      and is_inserted([was[at]], before, was[..at] + was[at + 1..], now)
    :remove(id) => now == was.filter(it => it.id != id)
    :restore(entry, earlier) => any at in 0..=was.size {
      is_after_last_of(earlier, was, at) and now == was[..at] + [entry] + was[at..]
    }
  }
}

spec fn is_replaced(handovers: [Handover], added: [Entry], was: [Entry], now: [Entry]) -> Bool {
  if not stand_together(handovers.map(it => it.id), was) { return false }
  at = was.find_where(it => it.id == handovers[0].id) else return false
  (end, new_end) = (at + handovers.size, at + added.size)
  end <= was.size
    and new_end <= now.size
    and now == was[..at] + now[at..new_end] + was[end..]
    and cues.is_handed_over(was[at..end], cues.heirs_in(handovers), added, now[at..new_end])
}

spec fn is_after_last_of(ids: [Int], entries: [Entry], at: Int) -> Bool {
  if at == 0 {
    return every id in ids { not has_id(entries, id) }
  }

  any i in 0..ids.size {
    entries.get(at - 1)?.id == ids[i]
      and every later in i + 1..ids.size { not has_id(entries, ids[later]) }
  }
}

spec fn is_inserted(added: [Entry], before: Int?, was: [Entry], now: [Entry]) -> Bool {
  if before is none { return now == was + added }
  was.find_where(it => it.id == before) is some(at) and now == was[..at] + added + was[at..]
}

// A change is only refused if it needs an entry that has gone or moved, repeats an id, or has no
// room for its figures or its cues.
spec fn can_be_made(change: Change, was: [Entry]) -> Bool {
  match change {
    :insert(added, before) => was.size + added.size <= 100
      and have_own_ids(added)
      and every entry in added { not has_id(was, entry.id) }
      and if before is some(next) { has_id(was, next) }
    :replace(handovers, added) => was.size - handovers.size + added.size <= 100
      and stand_together(handovers.map(it => it.id), was)
      and was.find_where(it => it.id == handovers[0].id) is some(at)
      and at + handovers.size <= was.size
      and cues.can_hand_over(was[at..at + handovers.size], cues.heirs_in(handovers), added.size)
      and have_own_ids(added)
      and every entry in added {
        handovers.any(it => it.id == entry.id) or not has_id(was, entry.id)
      }
    :move(id, before) => was.size <= 100
      and has_id(was, id)
      and if before is some(next) { next != id and has_id(was, next) }
    :remove(_) => true
    :restore(entry, _) => was.size < 100 and not has_id(was, entry.id)
  }
}

proof fn replacing_keeps_the_rest(
  change: Change,
  was: [Entry],
  start: Int,
  end: Int,
  cued: [Entry],
  now: [Entry],
) {
  require 0 <= start <= end <= was.size and now == was[..start] + cued + was[end..]
  require every entry in was[start..end] { change.names(entry.id) }
  require every entry in cued { change.names(entry.id) }
  require cue_counts.keeps_each(was[start..end], cued)

  claim now.filter(it => not change.names(it.id)) == was.filter(it => not change.names(it.id))
  claim cue_counts.keeps_each(was, now)

  prove cued.filter(it => not change.names(it.id)) == []
}
