// The five kinds of change to a plan's figures. The server saves each one, and the page makes the
// same change at once, so as not to wait for the answer.
import calls
import ./cue_counts
import ./cues { Handover }
import ./plans { Entry, Plan, has_id, have_own_ids, stand_together }
import ./stretches { Stretch }

// A change names entries by id, so it means the same after someone else's change. A `before` of
// none is the end of the routine.
pub type Change =
  | insert(added: List<Entry>, before: Int?)
  // This only says where each cue goes, so the one that moves is the cue as it's saved, and not as
  // some screen showed it.
  | replace(handovers: List<Handover>, added: List<Entry>)
  | move(id: Int, before: Int?)
  | remove(id: Int)
  // This is Undo. `earlier` has the ids that came before the entry, which goes back after the last
  // of those that's left, or else at the start.
  | restore(entry: Entry, earlier: List<Int>)

pub fn Change.applied_to(self, plan: Plan) -> Plan {
  claim if succeeds {
    result.dance == plan.dance and result.heading == plan.heading
  }

  claim if succeeds { is_outcome(self, plan.entries, result.entries) }
  claim if have_own_ids(plan.entries) { succeeds == can_be_made(self, plan.entries) }
  claim if succeeds and have_own_ids(plan.entries) { have_own_ids(result.entries) }
  claim if succeeds and plan.entries.size <= 100 { result.entries.size <= 100 }

  // The harm that a change must never do is to lose, alter or reorder an entry that it doesn't
  // name.
  claim if succeeds {
    result.entries.filter(it => not @names(it.id)) == plan.entries.filter(it => not @names(it.id))
  }

  // Nor does it lose the cue of one that it names, unless that's taken out with nothing in its
  // place. A replacement may join it to others.
  claim if succeeds and self is not :remove(_) {
    cue_counts.keeps_each(plan.entries, result.entries)
  }

  var changed = copy plan
  match self {
    :insert(added, before) => insert(edit changed, position_of(changed, before), added)
    :replace(handovers, added) => replace_stretch(edit changed, handovers, added)
    :move(id, before) => {
      entry = changed.entries.remove(position_of(changed, id))
      insert(edit changed, position_of(changed, before), [entry])
    }
    :remove(id) => changed.entries.retain(it => it.id != id)
    :restore(entry, earlier) => insert(edit changed, position_after(changed, earlier), [entry])
  }

  changed
}

fn position_of(plan: Plan, id: Int?) -> Int {
  if id is none { return plan.entries.size }
  plan.entries.find_where(it => it.id == id) else fail just_changed()
}

fn just_changed() -> calls.CallError {
  calls.invalid("That part of the routine has just been changed. Have another look.")
}

fn replace_stretch(edit plan: Plan, handovers: [Handover], added: [Entry]) {
  spec was = old plan.entries
  spec change = Change.replace(handovers, added)
  claim plan.dance == old plan.dance and plan.heading == old plan.heading
  claim if have_own_ids(was) { succeeds == can_be_made(change, was) }
  claim if succeeds {
    is_replaced(handovers, added, was, plan.entries) and plan.entries.size <= 100
  }

  claim if succeeds and have_own_ids(was) { have_own_ids(plan.entries) }
  claim if succeeds { cue_counts.keeps_each(was, plan.entries) }
  claim if succeeds {
    plan.entries.filter(it => not change.names(it.id)) == was.filter(it => not change.names(it.id))
  }

  Stretch { start, end } = plan.stretch_of(handovers.map(it => it.id)) else fail just_changed()
  cued = cues.hand_over(plan.entries[start..end], handovers, added)
  plan.entries.remove_range(start, end)
  insert(edit plan, start, cued)
  proof replacing_keeps_the_rest(change, was, start, end, cued, plan.entries)
}

fn position_after(plan: Plan, ids: [Int]) -> Int {
  claim 0 <= result <= plan.entries.size and is_after_last_of(ids, plan.entries, result)

  for i, id in reverse ids {
    invariant every later in i + 1..ids.size { not has_id(plan.entries, ids[later]) }

    if plan.entries.find_where(it => it.id == id) is some(position) { return position + 1 }
  }

  0
}

fn insert(edit plan: Plan, position: Int, added: [Entry]) {
  require 0 <= position <= plan.entries.size

  spec was = old plan.entries
  claim plan.dance == old plan.dance and plan.heading == old plan.heading
  claim if succeeds { plan.entries == was[..position] + added + was[position..] }
  claim succeeds
    == (was.size + added.size <= 100
      and have_own_ids(added)
      and every entry in added { not has_id(was, entry.id) })

  plans.check_size(plan.entries.size + added.size)
  for offset, entry in added {
    invariant plan.entries == was[..position] + added[..offset] + was[position..]
    invariant have_own_ids(added[..offset])
    invariant every i in 0..offset { not has_id(was, added[i].id) }

    if plan.entries.any(it => it.id == entry.id) {
      fail calls.invalid("That's in the routine already.")
    }

    plan.entries.insert(position + offset, entry)
  }
}

// ## What the claims mean

// Whether the change adds, moves or removes the entry with this id.
pub spec fn Change.names(self, entry_id: Int) -> Bool {
  match self {
    :insert(added, _) => has_id(added, entry_id)
    :replace(handovers, added) => handovers.any(it => it.id == entry_id) or has_id(added, entry_id)
    :move(id, _) | :remove(id) => id == entry_id
    :restore(entry, _) => entry.id == entry_id
  }
}

// Whether `now` is just what the change asks for.
pub spec fn is_outcome(change: Change, was: [Entry], now: [Entry]) -> Bool {
  match change {
    :insert(added, before) => is_inserted(added, before, was, now)
    :replace(handovers, added) => is_replaced(handovers, added, was, now)
    :move(id, before) => was.find_where(it => it.id == id) is some(at)
      and is_inserted([was[at]], before, was[..at] + was[at + 1..], now)
    :remove(id) => now == was.filter(it => it.id != id)
    :restore(entry, earlier) => any at in 0..=was.size {
      is_after_last_of(earlier, was, at) and now == was[..at] + [entry] + was[at..]
    }
  }
}

spec fn is_replaced(handovers: [Handover], added: [Entry], was: [Entry], now: [Entry]) -> Bool {
  if not stand_together(handovers.map(it => it.id), was) { return false }
  at = was.find_where(it => it.id == handovers[0].id) else return false
  (end, new_end) = (at + handovers.size, at + added.size)
  end <= was.size
    and new_end <= now.size
    and now == was[..at] + now[at..new_end] + was[end..]
    and cues.is_handed_over(was[at..end], cues.heirs_in(handovers), added, now[at..new_end])
}

spec fn is_after_last_of(ids: [Int], entries: [Entry], at: Int) -> Bool {
  if at == 0 {
    return every id in ids { not has_id(entries, id) }
  }

  any i in 0..ids.size {
    entries.get(at - 1)?.id == ids[i]
      and every later in i + 1..ids.size { not has_id(entries, ids[later]) }
  }
}

spec fn is_inserted(added: [Entry], before: Int?, was: [Entry], now: [Entry]) -> Bool {
  if before is none { return now == was + added }
  was.find_where(it => it.id == before) is some(at) and now == was[..at] + added + was[at..]
}

// A change is only refused if it needs an entry that has gone or moved, repeats an id, or has no
// room for its figures or its cues.
spec fn can_be_made(change: Change, was: [Entry]) -> Bool {
  match change {
    :insert(added, before) => was.size + added.size <= 100
      and have_own_ids(added)
      and every entry in added { not has_id(was, entry.id) }
      and if before is some(next) { has_id(was, next) }
    :replace(handovers, added) => was.size - handovers.size + added.size <= 100
      and stand_together(handovers.map(it => it.id), was)
      and was.find_where(it => it.id == handovers[0].id) is some(at)
      and at + handovers.size <= was.size
      and cues.can_hand_over(was[at..at + handovers.size], cues.heirs_in(handovers), added.size)
      and have_own_ids(added)
      and every entry in added {
        handovers.any(it => it.id == entry.id) or not has_id(was, entry.id)
      }
    :move(id, before) => was.size <= 100
      and has_id(was, id)
      and if before is some(next) { next != id and has_id(was, next) }
    :remove(_) => true
    :restore(entry, _) => was.size < 100 and not has_id(was, entry.id)
  }
}

proof fn replacing_keeps_the_rest(
  change: Change,
  was: [Entry],
  start: Int,
  end: Int,
  cued: [Entry],
  now: [Entry],
) {
  require 0 <= start <= end <= was.size and now == was[..start] + cued + was[end..]
  require every entry in was[start..end] { change.names(entry.id) }
  require every entry in cued { change.names(entry.id) }
  require cue_counts.keeps_each(was[start..end], cued)

  claim now.filter(it => not change.names(it.id)) == was.filter(it => not change.names(it.id))
  claim cue_counts.keeps_each(was, now)

  prove cued.filter(it => not change.names(it.id)) == []
}
