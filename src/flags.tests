// Which routines a withdrawal flags, and where that shows.
import calls { Seen }
import test_tabs { css }
import server/scenarios
import ./drafts
import ./main { play }
import ./people { invited }
import ./repair_steps { damaged }
import ./repairs
import ./school { first_steps, open_school }
import ./syllabus

with scenarios, test_tabs

test "a withdrawal flags just the routines that use the figure, until it's reinstated" {
  play(() => {
    school = open_school()
    school.release(school.draft("Unharmed", ["Whisk"]))
    _ = school.draft("Sketch", ["Natural Turn"])
    id = damaged(school)

    // The students still see the figure, though the draft no longer has it.
    school.tess.send(Server.drafts.arrange(id, :remove(1)))
    flagged = school.tess.send(Server.repairs.list())
    expect flagged.released.map(it => it.id) == [id]
      and flagged.drafts.map(it => it.title) == ["Sketch"]
    expect school.head.send(Server.repairs.count()) == 2
    expect invited("tom", :teacher).0.send(Server.repairs.count()) == 0

    school.head.send(Server.syllabus.reinstate(Seen.of(school.figure("Natural Turn"))))
    expect school.tess.send(Server.repairs.count()) == 0
  })
}

test "a figure that's withdrawn from a draft alone flags nothing for students" {
  play(() => {
    (school, id) = first_steps()
    school.append(id, ["Natural Spin Turn", "Reverse Corté", "Outside Change"])
    school.withdraw("Outside Change")

    tab = school.tess.open_tab("/repairs")
    expect tab.texts(css(".tally")) == ["1"]
    expect tab.texts(css("h2, .list a"))
      == ["Drafts that use a withdrawn figure", "First Steps Waltz"]
    tab.visit("/builder")
    expect tab.texts(css("tr:has([href='/builder/{id}']) :is(.badge.danger, .status)"))
      == ["Needs repair", "Changed since release"]
    tab.click("First Steps Waltz")
    expect tab.texts(css("hgroup .status, #readiness"))
      == ["Changed since release", "1 thing to fix before this can be released."]
    expect tab.texts(css(".passage-name")).first() == "Left Closed Change"
    tab.visit("/")
    expect tab.count(css("h3")) == 4 and not tab.is_visible("Needs repair")
  })
}

test "a routine stays flagged until the students' version is mended too" {
  play(() => {
    school = open_school()
    id = school.draft("First Waltz", ["Whisk", "Chassé"])
    school.release(id)
    school.withdraw("Whisk")
    school.tess.send(Server.drafts.arrange(id, :remove(0)))

    tab = school.tess.open_tab("/builder")
    expect tab.is_visible("Needs repair")
    tab.click("First Waltz")
    expect tab.has_text(css(".alert.warning"), "Students still see a withdrawn figure")
    expect tab.texts(css("hgroup .status")) == ["Needs repair"]
    tab.click("Release changes")
    expect tab.count(css(".alert.warning, .tally")) == 0
    expect tab.texts(css("hgroup .status")) == ["Released"]
  })
}

test "the status is Needs repair just while the release has a withdrawn figure" {
  play(() => {
    school = open_school()
    id = school.draft("First Waltz", ["Whisk", "Chassé"])
    school.release(id)
    tab = school.tess.open_tab("/builder/{id}")
    tab.click(css(".choice-name", text: "Natural Turn"))
    school.withdraw("Natural Turn")
    tab.reload()
    expect tab.texts(css("hgroup .status, #readiness"))
      == ["Changed since release", "1 thing to fix before this can be released."]

    school.withdraw("Whisk")
    tab.reload()
    expect tab.texts(css("hgroup .status, #readiness"))
      == ["Needs repair", "2 things to fix before this can be released again."]
  })
}
