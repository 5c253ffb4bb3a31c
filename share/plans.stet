// A plan is what a teacher has arranged: a routine's figures in order. The server saves each change
// to one, and the page makes the same change at once, so as not to wait for the answer.
import calls
import ./figures { Dance, Level, Note }

pub const max_entries = 100

pub type Title = Text
  where not it.is_blank() and it.char_count() <= 80, "Enter a title of up to 80 characters."

// A word of advice about one figure in a routine, such as "into the corner".
pub type Cue = Text where it.char_count() <= 120, "Keep the cue to 120 characters."

// One place in a routine. It has an id of its own, since a figure may be danced several times.
pub data Entry { key id: Int, figure_id: Text, cue: Cue = "" }

pub data Heading { title: Title, level: Level = :bronze, note: Note = "" }

pub data Plan { dance: Dance, heading: Heading, entries: List<Entry> = [] }

pub fn Plan.has_figure(self, figure_id: Str) -> Bool {
  @entries.any(it => it.figure_id == figure_id)
}

pub table Status | title: Str {
  draft          | "Draft"
  changed        | "Changed since release"
  released       | "Released"
}

pub fn Plan.status(self, released: Plan?) -> Status {
  if released is none { :draft } else if released == self { :released } else { :changed }
}

// The ids are random, so that two people who edit one plan don't choose the same.
pub fn new_entries(figure_ids: [Text]) -> List<Entry> {
  figure_ids.map(figure_id => Entry { id: Random.below(1 << 50), figure_id })
}

// A change names entries by id, so it means the same after someone else's change. A `before` of
// none is the end of the routine.
pub type Change =
  | insert(added: List<Entry>, before: Int?)
  | replace(id: Int, added: List<Entry>)
  | move(id: Int, before: Int?)
  | remove(id: Int)

pub fn Plan.changed(self, change: Change) -> Plan {
  var plan = copy self
  match change {
    :insert(added, before) => plan.insert(plan.position_of(before), added)
    :replace(id, added) => {
      position = plan.position_of(id)
      _ = plan.entries.remove(position)
      plan.insert(position, added)
    }
    :move(id, before) => {
      entry = plan.entries.remove(plan.position_of(id))
      plan.insert(plan.position_of(before), [entry])
    }
    :remove(id) => plan.entries.retain(it => it.id != id)
  }

  plan
}

fn Plan.position_of(self, id: Int?) -> Int {
  if id is none { return @entries.size }
  @entries.find_where(it => it.id == id)
    else fail calls.invalid("That part of the routine has just been changed. Have another look.")
}

fn Plan.insert(edit self, position: Int, added: [Entry]) {
  if @entries.size + added.size > max_entries {
    fail calls.invalid("A routine can have up to {max_entries} figures.")
  }

  for offset, entry in added {
    if @entries.any(it => it.id == entry.id) {
      fail calls.invalid("That's in the routine already.")
    }

    @entries.insert(position + offset, entry)
  }
}
