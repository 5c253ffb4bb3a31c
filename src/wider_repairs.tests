// The server's side of repairs that change a neighbor too.
import server/scenarios
import ../share/picks { Choice }
import ../share/plans { Change, Cue, Entry }
import ../share/sketches { right, sketch }
import ./drafts
import ./main { play }
import ./repair_steps {
  changes, choosing, first_steps_without, hesitation, natural, padded, repair, repairing, spin,
}
import ./repairs
import ./school { open_sample_school, open_school }
import ./syllabus

with scenarios

test "picks that overlap, or leave a withdrawn figure, are refused and change nothing" {
  play(() => {
    (school, id) = first_steps_without(spin)
    school.withdraw("Chassé from Promenade")
    before = school.seen(id).value
    (early, late) = (choosing(school, 3, 4, hesitation), choosing(school, 4, 6, natural))
    for choices in [[early, late], [late, early], [late, late]] {
      expect repair(school.tess, id, choices) fails e and e.message.contains("overlap")
    }

    expect repair(school.tess, id, [early]) fails e
      and e.message.contains("Chassé from Promenade has been withdrawn")
    expect school.seen(id).value == before
  })
}

test "the server takes no wider repair that it wouldn't suggest" {
  play(() => {
    school = open_school()
    turn = "Natural Turn"
    id = school.draft("Waltz", [turn, "Right Change", "Left Change", turn, turn])
    school.release(id)
    for figure in [
      sketch("Six", right, right, beats: 6),
      sketch("Twelve", right, right, beats: 12),
      sketch("Silver Twelve", right, right, beats: 12, level: :silver),
    ] {
      _ = school.head.send(Server.syllabus.add(:waltz, figure.details()))
    }

    school.withdraw("Right Change")
    good = choosing(school, 1, 3, ["Twelve"])
    misfits: List<List<Choice>> = [
      [choosing(school, 1, 3, ["Six"])],
      [choosing(school, 1, 3, ["Silver Twelve"])],
      [choosing(school, 1, 3, [turn, "Six"])],
      [choosing(school, 2, 4, ["Six", turn])],
      [choosing(school, 1, 4, ["Twelve", "Six"])],
      [good, choosing(school, 4, 5, ["Twelve"])],
      [good, choosing(school, 5, 6, ["Twelve"])],
      [good, choosing(school, 5, 3, ["Twelve"])],
    ]
    for choices in misfits {
      expect repair(school.tess, id, choices) fails e
        and e.message.starts_with("That repair doesn't fit.")
    }

    repair(school.tess, id, [good])
    expect school.released(id) == ["Twelve", turn, turn]
  })
}

test "a wider pick is refused if one of its figures has been withdrawn meanwhile" {
  play(() => {
    school = open_sample_school()
    id = school.routine("Silver Medal Waltz")
    school.withdraw("Wing")
    choices = [choosing(school, 6, 7, ["Weave from Promenade", "Reverse Corté"])]
    sent_late = repairing(school.tess, id, choices)
    school.withdraw("Weave from Promenade")
    expect school.tess.post_call(sent_late).contains("changed_elsewhere")

    // It would be refused from a fresh screen too, even with the other Weave settled.
    other = choosing(school, 9, 9, ["Chassé from Promenade", "Turning Lock"])
    expect repair(school.tess, id, [choices[0], other]) fails e
      and e.message.contains("The syllabus may have just changed")
    expect school.released(id)[5] == "Wing"
  })
}

test "a draft is left as it is if the stretch no longer stands there, together and in order" {
  play(() => {
    (school, id) = first_steps_without(spin)
    entries = school.seen(id).value.plan.entries
    (out, back) = (school.figure("Left Closed Change").id, school.figure("Right Closed Change").id)
    change: Change = each(
      :insert([Entry { id: 1, figure_id: out }, Entry { id: 2, figure_id: back }], entries[3].id),
      :move(entries[3].id, entries[2].id),
      :remove(entries[2].id),
    )
    school.tess.send(Server.drafts.arrange(id, change))
    before = school.seen(id).value.plan
    repair(school.tess, id, [choosing(school, 3, 4, hesitation)])
    expect school.released(id)[2..5] == ["Left Closed Change", "Hesitation Change", "Whisk"]
    expect school.seen(id).value.plan == before
    expect school.tess.send(Server.repairs.list()).drafts.map(it => it.id) == [id]
  })
}

test "a draft is left as it is if its own cues would be too long" {
  play(() => {
    (school, id) = first_steps_without(spin)
    for position in 4..6 { school.write_cue(id, position, Cue("a".repeat(60))) }
    before = school.seen(id).value.plan
    repair(school.tess, id, [choosing(school, 4, 6, natural)])
    expect school.released(id)[3..] == ["Left Closed Change", "Natural Turn"]
    expect school.seen(id).value.plan == before
  })
}

test "the limit of 100 goes by the finished routine, in the draft too" {
  play(() => {
    school = open_school()
    long = sketch("Long Turn", right, right, beats: 12)
    _ = school.head.send(Server.syllabus.add(:waltz, long.details()))
    id = padded(school, 100, List.filled(3, "Natural Turn"), :after)
    school.release(id)
    school.withdraw("Natural Turn")

    // The first makes it longer, before the second makes it shorter.
    choices = [choosing(school, 1, 1, changes), choosing(school, 2, 3, ["Long Turn"])]
    repair(school.tess, id, choices)
    draft = school.seen(id).value
    expect draft.plan.entries.size == 100 and draft.released == draft.plan
  })
}
