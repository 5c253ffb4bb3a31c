import ./figures { Beats, FigureName }
import ./sketches { left, sketch }

fn step(name: FigureName, beats: Beats) -> Figure { sketch(name, left, left, beats: beats) }

// A, B and C take 2, 3 and 4 beats, so they begin on beats 1, 3 and 6.
fn moved(written: [Cue], first: Figure, second: Figure? = none) -> List<Text> {
  (danced, passage) = ([step("A", 2), step("B", 3), step("C", 4)], Passage { first, second })
  replaced = List.filled_by(3, i => Entry { id: i, figure_id: danced[i].id, cue: written[i] })
  added = plans.new_entries(passage.ids())
  hand_over(replaced, handovers(replaced, danced, passage), added).map(it => Text(it.cue))
}

test "a cue goes to the figure that's being danced on the beat where its old one began" {
  expect moved(["a", "b", "c"], step("X", 9)) == ["a; b; c"]
  expect moved(["a", "b", "c"], step("X", 2), second: step("Y", 7)) == ["a", "b; c"]
  expect moved(["a", "b", "c"], step("X", 3), second: step("Y", 6)) == ["a; b", "c"]
  expect moved(["a", "b", "c"], step("X", 6), second: step("Y", 3)) == ["a; b; c", ""]
}

test "a cue follows its figure, to the first if it's both" {
  expect moved(["a", "b", "c"], step("C", 4), second: step("Y", 5)) == ["a; b; c", ""]
  expect moved(["a", "b", "c"], step("X", 7), second: step("A", 2)) == ["b; c", "a"]
  expect moved(["a", "b", "c"], step("C", 4), second: step("C", 4)) == ["a; b; c", ""]
}

test "blank cues aren't joined, and equal ones are" {
  expect moved(["", " ", "c"], step("X", 9)) == ["c"]
  expect moved(["a", "", "a"], step("X", 9)) == ["a; a"]
}

test "joined cues can have 120 characters, and no more" {
  (short, long) = (Cue("💃".repeat(59)), Cue("💃".repeat(60)))
  expect moved([short, "", short], step("X", 9)) == ["{short}; {short}"]
  expect moved([short, "", long], step("X", 9)) fails e
    and e.message.contains("Drop or shorten a cue")
}
