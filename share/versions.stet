// Which plans are the same version, and so whether a draft has changed since its release.
import unicode
import ./plans { Entry, Heading, Plan }

pub table Status | title: Str {
  draft          | "Draft"
  changed        | "Changed since release"
  released       | "Released"
}

pub fn status_of(draft: Plan, released: Plan?) -> Status {
  claim (result is :draft) == (released is none)
  claim if released is some(plan) { (result is :changed) == not are_same(plan, draft) }

  plan = released else return :draft
  if are_same(plan, draft) { :released } else { :changed }
}

// Whether students would see no difference. They don't see the entries' ids, which change when a
// figure is removed and added anew, or the spaces at either end of a text.
pub fn are_same(one: Plan, other: Plan) -> Bool {
  claim result
    == (Plan { ..one, heading: other.heading, entries: other.entries } == other
      and is_same_heading(one.heading, other.heading)
      and one.entries.size == other.entries.size
      and every i in 0..one.entries.size { is_same_entry(one.entries[i], other.entries[i]) })

  one.dance == other.dance
    and one.heading.level == other.heading.level
    and wording(one.heading.title) == wording(other.heading.title)
    and wording(one.heading.note) == wording(other.heading.note)
    and one.entries.map(it => (it.figure_id, wording(it.cue)))
      == other.entries.map(it => (it.figure_id, wording(it.cue)))
}

// A blank text is never shown, even if its spaces are the zero-width ones that `trim` leaves.
fn wording(text: Str) -> Text {
  claim (result == "") == text.is_blank()

  if text.is_blank() { "" } else { unicode.trim(text) }
}

// ## What the claims mean

// These two name what may differ, so a field that's added later has to be compared.
spec fn is_same_heading(one: Heading, other: Heading) -> Bool {
  Heading { ..one, title: other.title, note: other.note } == other
    and read_alike(one.title, other.title)
    and read_alike(one.note, other.note)
}

spec fn is_same_entry(one: Entry, other: Entry) -> Bool {
  Entry { ..one, id: other.id, cue: other.cue } == other and read_alike(one.cue, other.cue)
}

spec fn read_alike(one: Str, other: Str) -> Bool {
  if one.is_blank() or other.is_blank() {
    one.is_blank() and other.is_blank()
  } else {
    unicode.trim(one) == unicode.trim(other)
  }
}
