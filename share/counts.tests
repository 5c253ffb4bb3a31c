import ./sketches { left, sketch }

test "a figure may begin or end in the middle of a bar" {
  found = spans([
    sketch("A", left, left, beats: 6),
    sketch("B", left, left, beats: 6),
    sketch("C", left, left, beats: 1),
  ])
  expect found.map(it => it.beats_text()) == ["Beats 1–6", "Beats 7–12", "Beat 13"]
  expect found.map(it => it.bars_text(:quickstep)) == ["Bars 1–2", "Bars 2–3", "Bar 4"]
}

expect [-2, -1, 0, 1, 2, 3, 4].map(beat => count_of(beat, :waltz)) == [1, 2, 3, 1, 2, 3, 1]
expect in_bars(24, :waltz) == "8 bars"
expect in_bars(6, :quickstep) == "1 bar and 2 beats"
