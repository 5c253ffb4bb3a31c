// A plan is what a teacher has arranged: a routine's figures in order. changes.stet edits one, and
// versions.stet compares two.
import calls
import ./figures { Dance, Level, Note }
import ./stretches { Stretch }

pub const max_entries = 100

pub type Title = Text
  where not it.is_blank() and it.char_count() <= 80, "Enter a title of up to 80 characters."

// A word of advice about one figure in a routine, such as "into the corner".
pub type Cue = Text where it.char_count() <= 120, "Keep the cue to 120 characters."

// One place in a routine. It has an id of its own, since a figure may be danced several times.
pub data Entry { key id: Int, figure_id: Text, cue: Cue = "" }

pub data Heading { title: Title, level: Level = :bronze, note: Note = "" }

pub data Plan { dance: Dance, heading: Heading, entries: List<Entry> = [] }

pub fn Plan.has_figure(self, figure_id: Str) -> Bool {
  @entries.any(it => it.figure_id == figure_id)
}

// How many more figures it can take.
pub fn Plan.room(self) -> Int { max_entries - @entries.size }

// The ids are random, so that two people who edit one plan don't choose the same.
pub fn new_entries(figure_ids: [Text], beside: [Entry] = []) -> List<Entry> {
  claim result.size == figure_ids.size
  claim every i in 0..result.size { result[i].figure_id == figure_ids[i] and result[i].cue == "" }
  claim have_own_ids(result) and every entry in result { not has_id(beside, entry.id) }

  var added = List<Entry>()
  while added.size < figure_ids.size {
    id = Random.below(1 << 50)
    if beside.any(it => it.id == id) or added.any(it => it.id == id) { continue }
    added.push(Entry { id, figure_id: figure_ids[added.size] })
  }

  added
}

pub fn check_size(size: Int) {
  if size > max_entries {
    fail calls.invalid("A routine can have up to {max_entries} figures.")
  }
}

// Where these entries are, if they stand together and in this order.
pub fn Plan.stretch_of(self, ids: [Int]) -> Stretch? {
  claim (result is none) == not stand_together(ids, @entries)
  claim if result is some(stretch) {
    stretch.start == @entries.find_where(it => it.id == ids[0])
      and stretch.end == stretch.start + ids.size
  }

  first = try ids.first()
  start = try @entries.find_where(it => it.id == first)
  end = start + ids.size
  if end > @entries.size or @entries[start..end].map(it => it.id) != ids { return none }
  Stretch { start, end }
}

// ## What the claims mean

pub spec fn has_id(entries: [Entry], id: Int) -> Bool {
  any entry in entries { entry.id == id }
}

pub spec fn have_own_ids(entries: [Entry]) -> Bool {
  every j in 0..entries.size {
    every i in 0..j { entries[i].id != entries[j].id }
  }
}

pub spec fn stand_together(ids: [Int], entries: [Entry]) -> Bool {
  ids.size > 0
    and entries.find_where(it => it.id == ids[0]) is some(at)
    and every i in 0..ids.size { entries.get(at + i)?.id == ids[i] }
}
