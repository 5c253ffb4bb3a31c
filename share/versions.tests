import ./sketches { plan_for, right, sketch }

const turn = sketch("Turn", right, right)
const two_turns = plan_for([turn, turn])

test "two versions are the same unless students would see a difference" {
  plan = two_turns
  var other = copy plan
  other.entries[0].id = 3
  expect are_same(plan, other)

  match each(0..6) {
    0 => other.heading.title = "Another Waltz"
    1 => other.heading.level = :gold
    2 => other.heading.note = "Smile"
    3 => other.entries[1].cue = "Smile"
    4 => other.entries[1].figure_id = "another"
    else => other.entries.truncate(1)
  }

  expect not are_same(plan, other) and not are_same(other, plan)
}

table Space | text: Str {
  plain     | " "
  tab       | "\t"
  new_line  | "\n"
  no_break  | "\u{a0}"
  wide      | "\u{3000}"
}

type Spaces = List<Space> where it.size <= 3

// The spaces that were typed at a text's ends.
data Padded { before: Spaces, after: Spaces }

fn Padded.around(self, words: Str) -> Text {
  @before.map(it => it.text).join("") + words + @after.map(it => it.text).join("")
}

fn plan_with(field: Str, text: Str) -> Plan {
  var plan = two_turns
  match field {
    "title" => plan.heading.title = text
    "note" => plan.heading.note = text
    else => plan.entries[1].cue = text
  }

  plan
}

test "spaces at the ends of a text make no new version, and any other change does" (
  padded: Padded,
  other_padded: Padded,
) {
  wordings: [Str] = ["Rise up", "rise up", "Rise  up", "Riseup", "Risé up", "Rise up.", ""]
  for field in ["title", "note", "cue"] {
    allowed = wordings.filter(it => field != "title" or it != "")
    for words in allowed {
      for other_words in allowed {
        plan = plan_with(field, padded.around(words))
        other = plan_with(field, other_padded.around(other_words))
        expect are_same(plan, other) == (words == other_words)
      }
    }
  }
}

// Students aren't shown a cue that's only a zero-width space.
expect are_same(plan_with("cue", "\u{200b}"), plan_with("cue", ""))
