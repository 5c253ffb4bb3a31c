// The builder's repairs that change a neighbor too.
import test_tabs { css }
import server/scenarios { becomes_true, wait }
import ../share/plans { Change, Cue, Entry }
import ./drafts
import ./main { play }
import ./repair_steps { first_steps_without, for_2_to_4, spin }
import ./school { open_sample_school }

with scenarios, test_tabs

test "the builder offers wider repairs at once if there's no other, and changes just the draft" {
  play(() => {
    school = open_sample_school()
    id = school.routine("Silver Medal Waltz")
    school.withdraw("Wing")
    tab = school.tess.open_tab("/builder/{id}")
    expect tab.texts(css("hgroup .status, #readiness"))
      == ["Needs repair", "1 thing to fix before this can be released again."]
    expect tab.texts(css(".passage-name")) == [
      "Weave from Promenade, then Reverse Corté",
      "Weave from Promenade, then Right Closed Change",
    ]
    expect tab.texts(css(".taken-out"))
      == List.filled(2, Text("In place of 6–7: Wing, Reverse Turn"))
    expect not tab.is_visible("Change a neighbor too")

    tab.click(css(".passage:first-child"))
    expect tab.is_visible("Waltz · 12 figures · 48 beats · 16 bars")
    expect school.drafted(id)[4..8]
      == ["Open Telemark", "Weave from Promenade", "Reverse Corté", "Whisk"]
    expect school.released(id)[5] == "Wing"
  })
}

test "the builder's wider repairs wait behind a button if the figure alone has some" {
  play(() => {
    school = open_sample_school()
    school.withdraw("Reverse Turn")
    tab = school.tess.open_tab("/builder/{school.routine("First Steps Waltz")}")
    expect tab.count(css(".taken-out")) == 0
    tab.click("Change a neighbor too")
    expect tab.count(css(".taken-out")) == 9 and not tab.is_visible("Change a neighbor too")
  })
}

test "the builder refuses a repair whose stretch has been broken up meanwhile" {
  play(() => {
    (school, id) = first_steps_without(spin)
    entries = school.seen(id).value.plan.entries
    change: Change = each(
      :insert([Entry { id: 1, figure_id: entries[2].figure_id }], entries[3].id),
      :move(entries[3].id, entries[2].id),
      :remove(entries[1].id),
    )
    tab = school.tess.open_tab("/builder/{id}")
    tab.set_network(:late_request(2s))
    tab.click(for_2_to_4)
    school.tess.send(Server.drafts.arrange(id, change))
    before = school.seen(id).value.plan
    expect becomes_true(15s, () => tab.screen().contains("has just been changed"))
    expect school.seen(id).value.plan == before
  })
}
