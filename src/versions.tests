// Which drafts and releases count as the same version.
import calls { Edit }
import test_tabs { css }
import server/scenarios { kill, start }
import ../share/plans { Heading }
import ./drafts
import ./main { play }
import ./repair_steps { choosing, repair }
import ./routines
import ./school { School, first_steps, go_back }

with scenarios, test_tabs

// The routine has this status both in the list and on its own page, which only offers to release
// or discard changes if there are some.
fn expect_status(school: School, id: Str, status: Str) {
  tab = school.tess.open_tab("/builder")
  expect tab.texts(css("tr:has([href='/builder/{id}']) .status")) == [status]
  tab.visit("/builder/{id}")
  expect tab.texts(css("hgroup .status")) == [status]
  expect tab.is_visible("Release changes") == (status != "Released")
  tab.click("More")
  expect tab.is_visible("Discard changes") == (status != "Released")
  tab.close()
}

test "releasing stray spaces keeps the previous release, and saves them as they were typed" {
  play(() => {
    (school, id) = first_steps()
    school.lengthen(id)
    school.write_cue(id, 0, " ")
    heading = copy school.seen(id).value.plan.heading
    spaced = Heading { ..heading, title: "{heading.title} ", note: "{heading.note} " }
    _ = school.tess.send(Server.drafts.set_heading(id, Edit.of(heading, spaced)))
    expect_status(school, id, "Released")
    school.release(id)
    kill()
    start([])
    expect school.length(id, of: :previous) == (6, 24)
    released = school.sam.send(Server.routines.open(id)).plan
    expect released.heading == spaced and released.entries[0].cue == " "
  })
}

test "a space after a cue makes no new version, but a change of capitals does" {
  play(() => {
    (school, id) = first_steps()
    school.write_cue(id, 0, "Rise")
    school.release(id)
    school.lengthen(id)
    school.write_cue(id, 0, "Rise ")
    expect_status(school, id, "Released")
    if each(false, true) {
      school.release(id)
      expect school.length(id, of: :previous) == (6, 24)
      return
    }

    school.write_cue(id, 0, "rise")
    expect_status(school, id, "Changed since release")
    school.release(id)
    expect school.length(id, of: :previous) == (7, 30)
    go_back(school.tess, id)
    expect school.cues(id).0 == ["1. Natural Turn: Rise"]
  })
}

fn remove_from(school: School, id: Str, position: Size) {
  for entry in school.seen(id).value.plan.entries[position..] {
    _ = school.tess.send(Server.drafts.remove_entry(id, entry.id))
  }
}

test "a draft that's rebuilt into what students see is Released, even by going back" {
  play(() => {
    (school, id) = first_steps()
    remove_from(school, id, 5)
    expect_status(school, id, "Changed since release")
    school.append(id, ["Chassé from Promenade"])
    expect_status(school, id, "Released")

    school.lengthen(id)
    remove_from(school, id, 5)
    school.append(id, ["Chassé from Promenade"])
    expect_status(school, id, "Changed since release")
    draft = copy school.seen(id).value.plan
    go_back(school.tess, id)
    expect_status(school, id, "Released")
    expect school.seen(id).value.plan == draft
  })
}

test "a figure that was added anew gets no repair, though its draft was Released" {
  play(() => {
    (school, id) = first_steps()
    remove_from(school, id, 4)
    school.append(id, ["Whisk", "Chassé from Promenade"])
    expect_status(school, id, "Released")

    school.withdraw("Whisk")
    expect school.tess.open_tab("/builder/{id}").texts(css("hgroup .status")) == ["Needs repair"]
    repair(school.tess, id, [choosing(school, 5, 5, ["Back Whisk"])])
    expect school.released(id)[4] == "Back Whisk" and school.drafted(id)[4] == "Whisk"
    expect_status(school, id, "Changed since release")
  })
}
