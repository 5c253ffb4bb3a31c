// Searching the syllabus and the builder's list of routines.
import calls { Seen }
import test_tabs { BrowserTab, css }
import server/scenarios { wait }
import ./going_back { first_steps }
import ./main { play }
import ./syllabus

with scenarios, test_tabs

// The names of the rows that a search finds, in alphabetical order.
fn found(tab: BrowserTab, search: Str) -> List<Text> {
  tab.type("Search", search)
  wait(1s)
  tab.texts(css(".row-link")).sorted()
}

test "a search finds feet, holds, badges and statuses" {
  play(() => {
    (school, id) = first_steps()
    school.withdraw("Whisk")
    school.write_cue(id, 0, "Rise")
    figures = school.head.open_tab("/syllabus")
    expect ["Left foot", "Right foot", "Promenade"].map(it => found(figures, it).size)
      == [15, 17, 8]
    expect found(figures, "Withdrawn") == ["Whisk"]

    routines = school.head.open_tab("/builder")
    expect found(routines, "Needs repair") == ["First Steps Waltz", "Silver Medal Waltz"]
    expect found(routines, "Changed since release") == ["First Steps Waltz"]
    expect found(routines, "Released")
      == ["Bronze Medal Rumba", "Friday Social Quickstep", "Silver Medal Waltz"]

    school.head.send(Server.syllabus.reinstate(Seen.of(school.figure("Whisk"))))
    expect found(figures, "Withdrawn").is_empty() and found(routines, "Needs repair").is_empty()
  })
}
