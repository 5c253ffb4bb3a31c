// The server's side of repairs that change a neighbor too.
import calls { ExportCall, Seen }
import server/scenarios
import ../share/picks { Choice }
import ../share/plans { Change, Cue, Entry }
import ../share/sketches { right, sketch }
import ../share/stretches { Stretch }
import ./drafts
import ./main { play }
import ./repairs
import ./routines
import ./school { School, open_sample_school, open_school }
import ./syllabus

with scenarios

const hesitation: [Str] = ["Left Closed Change", "Hesitation Change"]
const natural: [Str] = ["Left Closed Change", "Natural Turn"]

// Figures count from 1 here, as they do on the screen.
fn choosing(school: School, first: Size, last: Size, names: [Str]) -> Choice {
  figure_ids = names.map(name => school.figure(name).id)
  Choice { stretch: Stretch { start: first - 1, end: last }, figure_ids }
}

fn repairing(school: School, id: Str, choices: [Choice]) -> ExportCall<()> {
  Server.repairs.apply(Seen.of(school.tess.send(Server.routines.open(id))), choices)
}

// Releases First Steps Waltz with these cues, and withdraws its Double Reverse Spin.
pub fn without_the_spin(written: [Cue]) -> (School, Text) {
  school = open_sample_school()
  id = school.routine("First Steps Waltz")
  for i, cue in written { school.write_cue(id, i, cue) }
  school.release(id)
  school.withdraw("Double Reverse Spin")
  (school, id)
}

test "picks that overlap, or leave a withdrawn figure, are refused and change nothing" {
  play(() => {
    (school, id) = without_the_spin([])
    school.withdraw("Chassé from Promenade")
    before = school.seen(id).value
    (early, late) = (choosing(school, 3, 4, hesitation), choosing(school, 4, 6, natural))
    for choices in [[early, late], [late, early], [late, late]] {
      expect school.tess.send(repairing(school, id, choices)) fails e
        and e.message.contains("overlap")
    }

    expect school.tess.send(repairing(school, id, [early])) fails e
      and e.message.contains("Chassé from Promenade has been withdrawn")
    expect school.seen(id).value == before
  })
}

test "the server takes no wider repair that it wouldn't suggest" {
  play(() => {
    school = open_school()
    turn = "Natural Turn"
    id = school.draft("Waltz", [turn, "Right Change", "Left Change", turn, turn])
    school.release(id)
    for figure in [
      sketch("Six", right, right, beats: 6),
      sketch("Twelve", right, right, beats: 12),
      sketch("Silver Twelve", right, right, beats: 12, level: :silver),
    ] {
      _ = school.head.send(Server.syllabus.add(:waltz, figure.details()))
    }

    school.withdraw("Right Change")
    good = choosing(school, 1, 3, ["Twelve"])
    misfits: List<List<Choice>> = [
      [choosing(school, 1, 3, ["Six"])],
      [choosing(school, 1, 3, ["Silver Twelve"])],
      [choosing(school, 1, 3, [turn, "Six"])],
      [choosing(school, 2, 4, ["Six", turn])],
      [choosing(school, 1, 4, ["Twelve", "Six"])],
      [good, choosing(school, 4, 5, ["Twelve"])],
      [good, choosing(school, 5, 6, ["Twelve"])],
      [good, choosing(school, 5, 3, ["Twelve"])],
    ]
    for choices in misfits {
      expect school.tess.send(repairing(school, id, choices)) fails e
        and e.message.starts_with("That repair doesn't fit.")
    }

    school.tess.send(repairing(school, id, [good]))
    expect school.released(id) == ["Twelve", turn, turn]
  })
}

test "a wider pick is refused if one of its figures has been withdrawn meanwhile" {
  play(() => {
    school = open_sample_school()
    id = school.routine("Silver Medal Waltz")
    school.withdraw("Wing")
    choices = [choosing(school, 6, 7, ["Weave from Promenade", "Reverse Corté"])]
    sent_late = repairing(school, id, choices)
    school.withdraw("Weave from Promenade")
    expect school.tess.post_call(sent_late).contains("changed_elsewhere")

    // It would be refused from a fresh screen too, even with the other Weave settled.
    other = choosing(school, 9, 9, ["Chassé from Promenade", "Turning Lock"])
    expect school.tess.send(repairing(school, id, [choices[0], other])) fails e
      and e.message.contains("The syllabus may have just changed")
    expect school.released(id)[5] == "Wing"
  })
}

test "a choice drops no cue outside its own stretch" {
  play(() => {
    (school, id) = without_the_spin(["a", "b", "c", "d", "e", "f"])
    dropped_cues = school.seen(id).value.plan.entries.map(it => it.id)
    choice = Choice { ..choosing(school, 3, 4, hesitation), dropped_cues }
    school.tess.send(repairing(school, id, [choice]))
    kept: List<Text> = [
      "1. Natural Turn: a",
      "2. Right Closed Change: b",
      "5. Whisk: e",
      "6. Chassé from Promenade: f",
    ]
    expect school.cues(id) == (kept, kept)
  })
}

test "a draft's own cue moves by the same rules, and students don't see it" {
  play(() => {
    (school, id) = without_the_spin([])
    school.write_cue(id, 3, "Wait")
    school.tess.send(repairing(school, id, [choosing(school, 3, 4, hesitation)]))
    expect school.cues(id) == ([], ["4. Hesitation Change: Wait"])
  })
}

test "a draft is left as it is if the stretch no longer stands there, together and in order" {
  play(() => {
    (school, id) = without_the_spin([])
    entries = school.seen(id).value.plan.entries
    (out, back) = (school.figure("Left Closed Change").id, school.figure("Right Closed Change").id)
    change: Change = each(
      :insert([Entry { id: 1, figure_id: out }, Entry { id: 2, figure_id: back }], entries[3].id),
      :move(entries[3].id, entries[2].id),
      :remove(entries[2].id),
    )
    school.tess.send(Server.drafts.arrange(id, change))
    before = school.seen(id).value.plan
    school.tess.send(repairing(school, id, [choosing(school, 3, 4, hesitation)]))
    expect school.released(id)[2..5] == ["Left Closed Change", "Hesitation Change", "Whisk"]
    expect school.seen(id).value.plan == before
    expect school.tess.send(Server.repairs.list()).drafts.map(it => it.id) == [id]
  })
}

test "a draft is left as it is if its own cues would be too long" {
  play(() => {
    (school, id) = without_the_spin([])
    for position in 4..6 { school.write_cue(id, position, Cue("a".repeat(60))) }
    before = school.seen(id).value.plan
    school.tess.send(repairing(school, id, [choosing(school, 4, 6, natural)]))
    expect school.released(id)[3..] == ["Left Closed Change", "Natural Turn"]
    expect school.seen(id).value.plan == before
  })
}

test "the limit of 100 goes by the finished routine, in the draft too" {
  play(() => {
    school = open_school()
    long = sketch("Long Turn", right, right, beats: 12)
    _ = school.head.send(Server.syllabus.add(:waltz, long.details()))
    id = school.draft("Full", ["Natural Turn", "Natural Turn", "Natural Turn"])
    ids = ["Right Change", "Left Change"].map(name => school.figure(name).id)
    rest = List.filled_by(97, i => Entry { id: 3 + i, figure_id: ids[i % 2] })
    school.tess.send(Server.drafts.arrange(id, :insert(rest, none)))
    school.release(id)
    school.withdraw("Natural Turn")

    // The first makes it longer, before the second makes it shorter.
    choices = [
      choosing(school, 1, 1, ["Right Change", "Left Change"]),
      choosing(school, 2, 3, ["Long Turn"]),
    ]
    school.tess.send(repairing(school, id, choices))
    draft = school.seen(id).value
    expect draft.plan.entries.size == 100 and draft.released == draft.plan
  })
}
