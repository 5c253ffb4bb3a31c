// Which repairs the server accepts, and from whom. The files that begin with repair_ each test
// another rule of repairs.
import calls { Edit }
import tasks
import server/scenarios
import ../share/figures { Level }
import ../share/sketches { promenade, right, sketch }
import ./drafts
import ./main { play }
import ./people { invited }
import ./repair_steps {
  two_changes, choosing, damaged, first_steps_without, hesitation, natural, repair, repairing, spin,
}
import ./school { open_sample_school, open_school }
import ./syllabus

with scenarios

test "two repairs keep the routine's beats, its level and its cues" {
  play(() => {
    school = open_school()
    id = school.draft("Medal", ["Whisk", "Weave", "Natural Turn", "Right Change"], level: :gold)
    for i in 0..4 {
      _ = school.tess.send(Server.drafts.set_cue(id, i, Edit.of("", "Cue {i}")))
    }

    school.release(id)
    hover = sketch("Hover", promenade, right, beats: 6, level: :silver)
    _ = school.head.send(Server.syllabus.add(:waltz, hover.details()))
    school.withdraw("Weave")
    school.withdraw("Natural Turn")

    repair(school.tess, id, [
      choosing(school, 3, 3, two_changes),
      choosing(school, 2, 2, ["Hover"]),
    ])
    expect school.released(id) == ["Whisk", "Hover", "Right Change", "Left Change", "Right Change"]
    plan = school.sam.send(Server.routines.open(id)).plan
    expect plan.entries.map(it => it.cue) == ["Cue 0", "Cue 1", "Cue 2", "", "Cue 3"]
    expect school.sam.send(Server.routines.list()).map(it => (it.beats, it.level))
      == [(18, Level.gold)]
    expect school.seen(id).value.plan == plan
  })
}

test "withdrawn figures side by side have to be repaired together" {
  play(() => {
    school = open_school()
    id = damaged(school, names: ["Natural Turn", "Natural Turn"])
    expect repair(school.tess, id, [choosing(school, 2, 2, two_changes)]) fails e
      and e.message.contains("Natural Turn has been withdrawn")
    repair(school.tess, id, [
      choosing(school, 2, 2, two_changes),
      choosing(school, 1, 1, two_changes),
    ])
    expect school.released(id) == ["Right Change", "Left Change", "Right Change", "Left Change"]
  })
}

test "picks that overlap, or leave a withdrawn figure, are refused and change nothing" {
  play(() => {
    (school, id) = first_steps_without(spin)
    school.withdraw("Chassé from Promenade")
    before = school.seen(id).value
    (early, late) = (choosing(school, 3, 4, hesitation), choosing(school, 4, 6, natural))
    for choices in [[early, late], [late, early], [late, late]] {
      expect repair(school.tess, id, choices) fails e and e.message.contains("overlap")
    }

    expect repair(school.tess, id, [early]) fails e
      and e.message.contains("Chassé from Promenade has been withdrawn")
    expect school.seen(id).value == before
  })
}

test "the server takes no repair that it wouldn't suggest, even one that joins up" {
  play(() => {
    school = open_school()
    id = damaged(school, names: ["Chassé", "Natural Turn"])
    for call in [
      repairing(school.tess, id, [choosing(school, 2, 2, [])]),
      repairing(school.tess, id, [choosing(school, 2, 2, ["Right Change"])]),
      repairing(school.tess, id, [choosing(school, 1, 1, ["Chassé"])]),
      repairing(school.tess, id, [
        choosing(school, 2, 2, two_changes),
        choosing(school, 2, 2, two_changes),
      ]),
    ] {
      expect school.tess.send(call) fails e and e.message.starts_with("That repair doesn't fit.")
    }
  })
}

test "the server takes no wider repair that it wouldn't suggest" {
  play(() => {
    school = open_school()
    turn = "Natural Turn"
    id = school.draft("Waltz", [turn, "Right Change", "Left Change", turn, turn])
    school.release(id)
    for figure in [
      sketch("Six", right, right, beats: 6),
      sketch("Twelve", right, right, beats: 12),
      sketch("Silver Twelve", right, right, beats: 12, level: :silver),
    ] {
      _ = school.head.send(Server.syllabus.add(:waltz, figure.details()))
    }

    school.withdraw("Right Change")
    good = choosing(school, 1, 3, ["Twelve"])
    misfits: List<List<Choice>> = [
      [choosing(school, 1, 3, ["Six"])],
      [choosing(school, 1, 3, ["Silver Twelve"])],
      [choosing(school, 1, 3, [turn, "Six"])],
      [choosing(school, 2, 4, ["Six", turn])],
      [choosing(school, 1, 4, ["Twelve", "Six"])],
      [good, choosing(school, 4, 5, ["Twelve"])],
      [good, choosing(school, 5, 6, ["Twelve"])],
      [good, choosing(school, 5, 3, ["Twelve"])],
    ]
    for choices in misfits {
      expect repair(school.tess, id, choices) fails e
        and e.message.starts_with("That repair doesn't fit.")
    }

    repair(school.tess, id, [good])
    expect school.released(id) == ["Twelve", turn, turn]
  })
}

test "a repair is refused if one of its own figures has been withdrawn meanwhile" {
  play(() => {
    school = open_school()
    call = repairing(school.tess, damaged(school), [choosing(school, 2, 2, two_changes)])
    school.withdraw("Left Change")
    expect school.tess.send(call) fails e and e.message.starts_with("That repair doesn't fit.")
  })
}

test "a wider pick is refused if one of its figures has been withdrawn meanwhile" {
  play(() => {
    school = open_sample_school()
    id = school.routine("Silver Medal Waltz")
    school.withdraw("Wing")
    choices = [choosing(school, 6, 7, ["Weave from Promenade", "Reverse Corté"])]
    sent_late = repairing(school.tess, id, choices)
    school.withdraw("Weave from Promenade")
    expect school.tess.post_call(sent_late).contains("changed_elsewhere")

    // It would be refused from a fresh screen too, even with the other Weave settled.
    other = choosing(school, 9, 9, ["Chassé from Promenade", "Turning Lock"])
    expect repair(school.tess, id, [choices[0], other]) fails e
      and e.message.contains("The syllabus may have just changed")
    expect school.released(id)[5] == "Wing"
  })
}

test "neither another teacher nor a student can repair a routine" {
  play(() => {
    school = open_school()
    call = repairing(school.tess, damaged(school), [choosing(school, 2, 2, two_changes)])
    expect invited("tom", :teacher).0.send(call) fails e and e.kind is :not_found
    expect school.sam.send(call) fails e and e.kind is :forbidden
  })
}

test "if its teacher and the head repair a routine at once, just one of them does" {
  play(() => {
    simulate(only: [], () => {
      school = open_school()
      id = damaged(school)
      call = repairing(school.tess, id, [choosing(school, 2, 2, two_changes)])
      callers = [copy school.tess, copy school.head]
      replies = tasks.map_index(2, i => callers[i].post_call(call))
      expect replies.count(it => it.contains("changed_elsewhere")) == 1
      expect school.released(id) == ["Chassé", "Right Change", "Left Change", "Right Change"]
    })
  })
}
