import ./figures { Level }
import ./sketches { left, plan_for, promenade, right, sketch, withdrawn }

fn messages(danced: [Figure], level: Level = :bronze) -> List<Text> {
  problems(plan_for(danced, level), danced).map(it => "{it.position}: {it.message}")
}

test "a broken join is explained by the foot, the hold or both" {
  (whisk, turn) = (sketch("Whisk", left, promenade), sketch("Turn", right, right))
  expect messages([whisk, sketch("Chassé", promenade, right), turn, turn]).is_empty()
  expect messages([turn, turn, whisk])
    == ["2: Turn leaves the right foot free, but Whisk needs the left foot free."]
  expect messages([whisk, turn])
    == ["1: Whisk leaves the couple in promenade, but Turn needs the couple in closed hold."]
  expect messages([whisk, whisk]) == [
    "1: Whisk leaves the right foot free in promenade, but Whisk needs the left foot free in closed hold.",
  ]
}

test "a figure may be below the routine's level, but not above it" {
  wing = sketch("Wing", promenade, left, level: :silver)
  expect messages([wing], level: each(:silver, :gold)).is_empty()
  expect messages([wing]) == ["0: Wing is Silver, and this routine is Bronze."]
}

test "a withdrawn figure is a problem each time that it's danced" {
  turn = withdrawn(sketch("Turn", right, right))
  expect messages([turn, turn]) == [
    "0: Turn has been withdrawn from the syllabus.",
    "1: Turn has been withdrawn from the syllabus.",
  ]
}

test "a figure has to be from the routine's dance" {
  expect messages([Figure { ..sketch("Link", left, left), dance: :tango }])
    == ["0: Link isn't a Waltz figure."]
}
