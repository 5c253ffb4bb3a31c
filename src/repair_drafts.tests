// When a draft gets a repair, and when it's left as it is.
import test_tabs
import server/scenarios { becomes_true }
import ../share/changes { Change }
import ../share/plans { Cue, Entry }
import ./drafts
import ./main { play }
import ./repair_steps {
  two_changes, choosing, damaged, first_steps_without, for_2_to_4, hesitation, natural, repair,
  spin,
}
import ./repairs
import ./school { open_school }

with scenarios, test_tabs

test "a repair reaches the students and the draft, and releases no other edits" {
  play(() => {
    school = open_school()
    id = damaged(school)
    school.tess.send(Server.drafts.arrange(id, :remove(0)))
    repair(school.tess, id, [choosing(school, 2, 2, two_changes)])
    expect school.released(id) == ["Chassé", "Right Change", "Left Change", "Right Change"]
    expect school.drafted(id) == ["Right Change", "Left Change", "Right Change"]
  })
}

test "a repair is left out of a draft whose joins it would break" {
  play(() => {
    school = open_school()
    id = damaged(school, names: ["Natural Turn"])
    added = Entry { id: 9, figure_id: school.figure("Right Change").id }
    school.tess.send(Server.drafts.arrange(id, :insert([added], none)))
    repair(school.tess, id, [choosing(school, 1, 1, ["Right Change", "Whisk"])])
    expect school.released(id) == ["Right Change", "Whisk"]
    expect school.drafted(id) == ["Natural Turn", "Right Change"]
  })
}

test "a draft is left as it is if the stretch no longer stands there, together and in order" {
  play(() => {
    (school, id) = first_steps_without(spin)
    entries = school.seen(id).value.plan.entries
    (out, back) = (school.figure("Left Closed Change").id, school.figure("Right Closed Change").id)
    change: Change = each(
      :insert([Entry { id: 1, figure_id: out }, Entry { id: 2, figure_id: back }], entries[3].id),
      :move(entries[3].id, entries[2].id),
      :remove(entries[2].id),
    )
    school.tess.send(Server.drafts.arrange(id, change))
    before = school.seen(id).value.plan
    repair(school.tess, id, [choosing(school, 3, 4, hesitation)])
    expect school.released(id)[2..5] == ["Left Closed Change", "Hesitation Change", "Whisk"]
    expect school.seen(id).value.plan == before
    expect school.tess.send(Server.repairs.list()).drafts.map(it => it.id) == [id]
  })
}

test "a draft is left as it is if its own cues would be too long" {
  play(() => {
    (school, id) = first_steps_without(spin)
    for position in 4..6 { school.write_cue(id, position, Cue("a".repeat(60))) }
    before = school.seen(id).value.plan
    repair(school.tess, id, [choosing(school, 4, 6, natural)])
    expect school.released(id)[3..] == ["Left Closed Change", "Natural Turn"]
    expect school.seen(id).value.plan == before
  })
}

test "the builder refuses a repair whose stretch has been broken up meanwhile" {
  play(() => {
    (school, id) = first_steps_without(spin)
    entries = school.seen(id).value.plan.entries
    change: Change = each(
      :insert([Entry { id: 1, figure_id: entries[2].figure_id }], entries[3].id),
      :move(entries[3].id, entries[2].id),
      :remove(entries[1].id),
    )
    tab = school.tess.open_tab("/builder/{id}")
    tab.set_network(:late_request(2s))
    tab.click(for_2_to_4)
    school.tess.send(Server.drafts.arrange(id, change))
    before = school.seen(id).value.plan
    expect becomes_true(15s, () => tab.screen().contains("has just been changed"))
    expect school.seen(id).value.plan == before
  })
}
