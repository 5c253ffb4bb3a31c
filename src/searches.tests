// Searching the syllabus and the builder's list of routines.
import calls { Seen }
import test_tabs { BrowserTab, css }
import text_search
import server/scenarios { wait }
import ../share/figures { Details, Foot, Hold, Level, Pattern, Stance }
import ../share/sketches { left, sketch }
import ./main { play }
import ./school { first_steps, open_school }
import ./syllabus

with scenarios, test_tabs

// The names of the rows that a search finds, in alphabetical order.
fn found(tab: BrowserTab, search: Str) -> List<Text> {
  tab.type("Search", search)
  wait(1s)
  tab.texts(css(".row-link")).sorted()
}

test "a search finds feet, holds, badges and statuses" {
  play(() => {
    (school, id) = first_steps()
    school.withdraw("Whisk")
    school.write_cue(id, 0, "Rise")
    figures = school.head.open_tab("/syllabus")
    expect ["Left foot", "Right foot", "Promenade"].map(it => found(figures, it).size)
      == [15, 17, 8]
    expect found(figures, "Withdrawn") == ["Whisk"]

    routines = school.head.open_tab("/builder")
    expect found(routines, "Needs repair") == ["First Steps Waltz", "Silver Medal Waltz"]
    expect found(routines, "Changed since release") == ["First Steps Waltz"]
    expect found(routines, "Released")
      == ["Bronze Medal Rumba", "Friday Social Quickstep", "Silver Medal Waltz"]

    school.head.send(Server.syllabus.reinstate(Seen.of(school.figure("Whisk"))))
    expect found(figures, "Withdrawn").is_empty() and found(routines, "Needs repair").is_empty()
  })
}

// ## Whatever the rows show

// Each row's name, and all that it shows but the time of its last edit.
fn shown_rows(tab: BrowserTab) -> List<(Text, Text)> {
  names = tab.texts(css(".row-link"))
  List.filled_by(names.size, i => {
    (names[i], tab.texts(css("tbody tr:nth-child({i + 1}) td:not(:has(time))")).join(" "))
  })
}

// This takes its searches from the screen, so it covers any cell or badge that's added later.
fn search_for_all_that_shows(tab: BrowserTab, row_count: Int) {
  rows = shown_rows(tab)
  expect rows.size == row_count
  var words = Set<Text>()
  for (name, text) in rows {
    expect found(tab, text).has(name)
    for word in text.words() { _ = words.add(word) }
  }

  for word in words {
    expect found(tab, word)
      == rows.filter(it => text_search.contains(it.1, word)).map(it => it.0).sorted()
  }
}

test "a figure is found by each word that its row shows" {
  set_time_limit(5m)
  play(() => {
    // Each foot and hold starts one figure and ends another.
    school = open_school()
    stances = Hold.all.flat_map(hold => Foot.all.map(foot => Stance { foot, hold }))
    for i, start in stances {
      (end, level) = (stances[(i + 4) % stances.size], Level.all[i % Level.all.size])
      pattern = Pattern { level, beats: 64 - i, start, end }
      details = Details { name: "Pasé {i}", pattern, timing: "S Q&" }
      _ = school.head.send(Server.syllabus.add(:tango, details))
      if i % 4 == 0 { school.withdraw(details.name) }
    }

    search_for_all_that_shows(school.sam.open_tab("/syllabus?dance=tango"), stances.size)
  })
}

test "a routine is found by each word that its row shows, but not by when it was edited" {
  set_time_limit(5m)
  play(() => {
    school = open_school()
    for figure in ["Whisk", "Chassé"] {
      _ = school.draft("First {figure}", [figure])
      school.release(school.draft("Second {figure}", [figure], level: :silver))
      id = school.draft("Third {figure}", [figure], level: :gold)
      school.release(id)
      school.write_cue(id, 0, "Rise")
    }

    school.withdraw("Whisk")
    _ = school.head.send(
      Server.syllabus.add(:waltz, sketch("Spin", left, left, beats: 64).details())
    )
    _ = school.draft("Marathon", List.filled(100, "Spin"))

    // Only a head teacher's rows show their teachers.
    viewer = if each(true, false) { school.head } else { school.tess }
    tab = viewer.open_tab("/builder")
    search_for_all_that_shows(tab, 7)
    for search in [tab.texts(css("tbody time"))[0], "2027"] { expect found(tab, search).is_empty() }
  })
}
