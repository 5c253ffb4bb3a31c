import ./sketches { left, plan_for, promenade, right, sketch, withdrawn }

const whisk = sketch("Whisk", left, promenade)
const chasse = sketch("Chassé", promenade, right)
const turn = sketch("Turn", right, right)
const weave = withdrawn(sketch("Weave", promenade, right, beats: 6, level: :silver))

fn names(danced: [Figure], position: Size, syllabus: [Figure]) -> List<Text> {
  repairs(danced, position, syllabus).map(it => it.name())
}

test "a single figure is offered before a pair" {
  syllabus = [
    sketch("Wing", promenade, left, level: :silver),
    sketch("Change", left, right),
    sketch("Running Weave", promenade, right, beats: 6, level: :silver),
  ]
  expect names([whisk, weave, turn], 1, syllabus) == ["Running Weave", "Wing, then Change"]
}

test "a figure that's wrong in just one way isn't offered" {
  near_miss = each(
    weave,
    sketch("Short", promenade, right, beats: 5, level: :silver),
    sketch("Easy", promenade, right, beats: 6),
    sketch("Hard", promenade, right, beats: 6, level: :gold),
    sketch("Other hold", right, right, beats: 6, level: :silver),
    sketch("Other foot", promenade, left, beats: 6, level: :silver),
    Figure { ..weave, dance: :tango, withdrawal: none },
  )
  expect names([whisk, weave, turn], 1, [near_miss]).is_empty()
}

test "a pair needs a figure at the lost one's level, none above it, and a good join" {
  danced = [whisk, weave, turn]
  expect names(danced, 1, [chasse, sketch("Lock", right, right, level: :silver)])
    == ["Chassé, then Lock"]
  expect names(danced, 1, [chasse, sketch("Lock", right, right, level: each(:bronze, :gold))])
    .is_empty()
  expect names(danced, 1, [chasse, sketch("Lock", left, right, level: :silver)]).is_empty()
}

test "a pair may be one figure danced twice" {
  spin = withdrawn(sketch("Spin", right, right, beats: 6))
  expect names([chasse, spin, turn], 1, [turn]) == ["Turn, then Turn"]
}

test "either end of a routine is free, but the same foot and hold come first" {
  same = sketch("Same", promenade, right, beats: 6, level: :silver)
  other_end = sketch("Other end", promenade, left, beats: 6, level: :silver)
  other_start = sketch("Other start", left, right, beats: 6, level: :silver)
  expect names([whisk, weave], 1, [other_end, other_start, same]) == ["Same", "Other end"]
  expect names([weave, turn], 0, [other_end, other_start, same]) == ["Same", "Other start"]
}

test "links for a broken join are the shortest first, and none is too hard" {
  syllabus = [
    sketch("Hesitation", right, left, beats: 9),
    sketch("Change", right, left),
    sketch("Hover", right, left, level: :gold),
    turn,
  ]
  found = links(plan_for([turn, whisk]), [turn, whisk], 1, syllabus)
  expect found.map(it => it.name())
    == ["Change", "Turn, then Change", "Hesitation", "Turn, then Hesitation"]
}

test "a link is never a withdrawn figure or another dance's, alone or in a pair" {
  change = sketch("Change", right, left)
  misfit = each(withdrawn(change), Figure { ..change, dance: :tango })
  expect links(plan_for([turn, whisk]), [turn, whisk], 1, [misfit, turn]).is_empty()
}
