import ./sketches { left, plan_for, promenade, right, sketch, withdrawn }

const whisk = sketch("Whisk", left, promenade)
const chasse = sketch("Chassé", promenade, right)
const turn = sketch("Turn", right, right)
const weave = withdrawn(sketch("Weave", promenade, right, beats: 6, level: :silver))

fn names(danced: [Figure], position: Size, syllabus: [Figure]) -> List<Text> {
  repairs(danced, [stretches.alone(position)], syllabus).map(it => it.passage.name())
}

// Each is named by its stretch, counting from 1.
fn wider_names(danced: [Figure], position: Size, syllabus: [Figure]) -> List<Text> {
  repairs(danced, stretches.wider(position, danced.size), syllabus)
    .map(it => "{it.stretch.start + 1}-{it.stretch.end} {it.passage.name()}")
}

test "a single figure is offered before a pair" {
  syllabus = [
    sketch("Wing", promenade, left, level: :silver),
    sketch("Change", left, right),
    sketch("Running Weave", promenade, right, beats: 6, level: :silver),
  ]
  expect names([whisk, weave, turn], 1, syllabus) == ["Running Weave", "Wing, then Change"]
}

test "a figure that's wrong in just one way isn't offered" {
  near_miss = each(
    weave,
    sketch("Short", promenade, right, beats: 5, level: :silver),
    sketch("Easy", promenade, right, beats: 6),
    sketch("Hard", promenade, right, beats: 6, level: :gold),
    sketch("Other hold", right, right, beats: 6, level: :silver),
    sketch("Other foot", promenade, left, beats: 6, level: :silver),
    Figure { ..weave, dance: :tango, withdrawal: none },
  )
  expect names([whisk, weave, turn], 1, [near_miss]).is_empty()
}

test "a pair needs a figure at the lost one's level, none above it, and a good join" {
  danced = [whisk, weave, turn]
  expect names(danced, 1, [chasse, sketch("Lock", right, right, level: :silver)])
    == ["Chassé, then Lock"]
  expect names(danced, 1, [chasse, sketch("Lock", right, right, level: each(:bronze, :gold))])
    .is_empty()
  expect names(danced, 1, [chasse, sketch("Lock", left, right, level: :silver)]).is_empty()
}

test "a pair may be one figure danced twice" {
  spin = withdrawn(sketch("Spin", right, right, beats: 6))
  expect names([chasse, spin, turn], 1, [turn]) == ["Turn, then Turn"]
}

test "either end of a routine is free, but the same foot and hold come first" {
  same = sketch("Same", promenade, right, beats: 6, level: :silver)
  other_end = sketch("Other end", promenade, left, beats: 6, level: :silver)
  other_start = sketch("Other start", left, right, beats: 6, level: :silver)
  expect names([whisk, weave], 1, [other_end, other_start, same]) == ["Same", "Other end"]
  expect names([weave, turn], 0, [other_end, other_start, same]) == ["Same", "Other start"]
}

test "a wider repair has its stretch's beats, and the level of its hardest figure" {
  syllabus = [
    sketch("Easy", left, right, beats: 9),
    sketch("Telemark", left, right, beats: 9, level: :silver),
    sketch("Hard", left, right, beats: 9, level: :gold),
    sketch("Long", left, right, beats: 12, level: :silver),
    sketch("Too long", right, right, beats: 15, level: :silver),
  ]
  change = sketch("Change", right, left)
  expect wider_names([change, whisk, weave, turn, turn], 2, syllabus)
    == ["2-3 Telemark", "2-4 Long", "1-3 Long"]
}

test "a stretch needs a withdrawn figure, and may have several" {
  glide = sketch("Glide", promenade, right, beats: 9, level: :silver)
  expect wider_names([weave, withdrawn(turn)], each(0, 1), [glide]) == ["1-2 Glide"]
  expect wider_names([Figure { ..weave, withdrawal: none }, turn], 0, [glide]) == []
}

test "a repair never starts with its stretch's first figure, or ends with its last" {
  (spin, lock) = (withdrawn(sketch("Spin", right, right)), sketch("Lock", right, right))
  expect wider_names([turn, spin], 1, [turn, lock])
    == ["1-2 Lock, then Turn", "1-2 Lock, then Lock"]
  expect wider_names([spin, turn], 0, [turn, lock])
    == ["1-2 Turn, then Lock", "1-2 Lock, then Lock"]
}

test "repairs go by length, marks, repeats, singles, position and then the syllabus" {
  (spin, lock) = (withdrawn(sketch("Spin", right, right)), sketch("Lock", right, right))
  syllabus = [
    sketch("Nine", right, right, beats: 9),
    sketch("Odd start", left, right, beats: 6),
    turn,
    lock,
    sketch("Six", right, right, beats: 6),
  ]
  expect wider_names([turn, spin, turn], 1, syllabus) == [
    "1-2 Six",
    "2-3 Six",
    "1-2 Lock, then Turn",
    "1-2 Lock, then Lock",
    "2-3 Turn, then Lock",
    "2-3 Lock, then Lock",
    "1-2 Odd start",
    "1-3 Nine",
    "1-3 Lock, then Six",
    "1-3 Six, then Lock",
    "1-3 Odd start, then Lock",
  ]

  // A single that repeats its neighbor comes after a pair that repeats nothing.
  (six, long_spin) = (syllabus[4], withdrawn(sketch("Long spin", right, right, beats: 6)))
  expect names([six, long_spin], 1, [turn, lock, six])[..3]
    == ["Turn, then Lock", "Lock, then Turn", "Six"]
}

test "links for a broken join are the shortest first, and none is too hard" {
  syllabus = [
    sketch("Hesitation", right, left, beats: 9),
    sketch("Change", right, left),
    sketch("Hover", right, left, level: :gold),
    turn,
  ]
  found = links(plan_for([turn, whisk]), [turn, whisk], 1, syllabus)
  expect found.map(it => it.name())
    == ["Change", "Turn, then Change", "Hesitation", "Turn, then Hesitation"]
}

test "a link is never a withdrawn figure or another dance's, alone or in a pair" {
  change = sketch("Change", right, left)
  misfit = each(withdrawn(change), Figure { ..change, dance: :tango })
  expect links(plan_for([turn, whisk]), [turn, whisk], 1, [misfit, turn]).is_empty()
}
