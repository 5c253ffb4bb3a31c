// The builder's repairs that change a neighbor too.
import test_tabs { css }
import server/scenarios { becomes_true, wait }
import ../share/plans { Change, Cue, Entry }
import ./drafts
import ./main { play }
import ./repair_steps { first_steps_without, for_2_to_4, spin }

with scenarios, test_tabs

test "the builder refuses a repair whose stretch has been broken up meanwhile" {
  play(() => {
    (school, id) = first_steps_without(spin)
    entries = school.seen(id).value.plan.entries
    change: Change = each(
      :insert([Entry { id: 1, figure_id: entries[2].figure_id }], entries[3].id),
      :move(entries[3].id, entries[2].id),
      :remove(entries[1].id),
    )
    tab = school.tess.open_tab("/builder/{id}")
    tab.set_network(:late_request(2s))
    tab.click(for_2_to_4)
    school.tess.send(Server.drafts.arrange(id, change))
    before = school.seen(id).value.plan
    expect becomes_true(15s, () => tab.screen().contains("has just been changed"))
    expect school.seen(id).value.plan == before
  })
}
