// What a student sees.
import calls { Edit }
import test_tabs { css }
import server/scenarios { becomes_true, wait }
import ./drafts
import ./main { play }
import ./releases
import ./school { open_sample_school, open_school }

with scenarios

test "a student finds released routines by title, teacher, dance or level" with test_tabs {
  play(() => {
    school = open_school()
    expect school.sam.open_tab("/").is_visible("No routines have been released yet.")
    school.release(school.draft("Medal Waltz", ["Whisk", "Weave"], level: :silver))
    school.release(school.draft("Wedding Waltz", ["Natural Turn"]))
    _ = school.draft("Unfinished", ["Whisk"])

    tab = school.sam.open_tab("/")
    expect tab.texts(css("h3")) == ["Wedding Waltz", "Medal Waltz"]
    expect tab.texts(css(".card p")) == ["1 figure · 6 beats · tess", "2 figures · 9 beats · tess"]
    tab.type("Search", "wedding")
    expect tab.texts(css("h3")) == ["Wedding Waltz"]
    tab.type("Search", "tess")
    tab.type("Level", "silver")
    expect tab.texts(css("h3")) == ["Medal Waltz"]
    expect tab.attribute(css(".ribbon span:last-child"), "style")?.contains("flex-grow: 6") == true
    tab.type("Dance", "tango")
    expect tab.is_visible("No routine matches that.")
  })
}

test "a student sees each figure with its beats, its bars and its cue" with test_tabs {
  play(() => {
    school = open_school()
    id = school.draft(
      "Medal Waltz",
      ["Natural Turn", "Right Change", "Whisk", "Weave"],
      level: :silver,
    )
    _ = school.tess.send(Server.drafts.set_cue(id, 2, Edit.of("", "Into the corner")))
    school.release(id)

    tab = school.sam.open_tab("/")
    tab.click("Medal Waltz")
    expect tab.is_visible("Waltz · 4 figures · 18 beats · 6 bars")
    expect tab.texts(css(".figure-name")) == ["Natural Turn", "Right Change", "Whisk", "Weave"]
    expect tab.texts(css(".place b")) == ["Beats 1–6", "Beats 7–9", "Beats 10–12", "Beats 13–18"]
    expect tab.texts(css(".place small")) == ["Bars 1–2", "Bar 3", "Bar 4", "Bars 5–6"]
    expect tab.texts(css(".beats span")).join("") == "123".repeat(6)
    expect tab.texts(css(".stance")) == [
      "Right foot · Closed",
      "Right foot · Closed",
      "Left foot · Closed",
      "Right foot · Promenade",
    ]
    expect tab.texts(css("li:nth-child(3) .cue")) == ["Into the corner"]
  })
}

test "a student's open routine follows a withdrawal, and being taken back" with test_tabs {
  play(() => {
    school = open_school()
    id = school.draft("First Waltz", ["Whisk", "Chassé"])
    school.release(id)
    school.release(school.draft("Other Waltz", ["Whisk"]))
    tab = school.sam.open_tab("/routines/{id}")

    school.withdraw("Chassé")
    expect becomes_true(15s, () => tab.texts(css(".withdrawn")) == ["Chassé"])
    expect tab.is_visible("Withdrawn. It has left the medal tests.")
    expect school.sam.open_tab("/").texts(css(".card:has(.danger) h3")) == ["First Waltz"]

    school.tess.send(Server.releases.take_back(school.seen(id)))
    expect becomes_true(15s, () => tab.has_text(css("body"), "Its teacher may have taken it back."))
  })
}

test "a student is counted in for a bar, and then through to the end" with test_tabs {
  play(() => {
    school = open_school()
    id = school.draft("First Waltz", ["Right Change", "Whisk", "Chassé"])
    school.release(id)
    tab = school.sam.open_tab("/routines/{id}")
    tab.type("Tempo", "60")
    tab.type("Start from", "4")
    tab.click("Count me in")

    stage = css("#count, #now, #next")
    wait(2500ms)
    expect tab.texts(stage) == ["3", "Get ready"] and tab.count(css(".lit")) == 0
    wait(1s)
    expect tab.texts(stage) == ["1", "Whisk", "Next: Chassé"]
    wait(5s)
    expect tab.texts(stage) == ["3", "Chassé", "Last figure"]
    expect tab.texts(css("[aria-current=step] .figure-name, .lit")) == ["Chassé", "3"]
    wait(1s)
    expect tab.is_visible("Count along")

    tab.click("Count me in")
    tab.click("Stop")
    wait(5s)
    expect tab.is_visible("Count along") and tab.count(css(".lit")) == 0
  })
}

test "a student who opens an address that isn't for them is told why, and has a way back"
    with test_tabs {
  play(() => {
    tab = open_sample_school().sam.open_tab("/")
    refusals: [(Str, Str)] = [
      ("/builder", "Only a teacher can work on routines."),
      ("/repairs", "Only a teacher can work on routines."),
      ("/nowhere", "There's nothing at this address."),
      ("/syllabus/nothing", "There's no such figure."),
    ]
    for (address, refusal) in refusals {
      tab.visit(address)
      expect tab.texts(css("h1")) == [refusal]
      tab.click("Back to the routines")
      expect tab.texts(css("h1")) == ["Routines"]
    }
  })
}
