// Which figure Enter adds, in the builder's picker.
import test_tabs { BrowserTab, css }
import server/scenarios
import ../share/sketches { right, sketch }
import ./going_back { first_steps }
import ./main { play }
import ./syllabus

with scenarios, test_tabs

const field = "Find a figure"

fn highlighted(tab: BrowserTab) -> List<Text> {
  id = tab.attribute(field, "aria-activedescendant") else return []
  tab.texts(css("[id='{id}'] .choice-name"))
}

test "Enter adds the figure whose whole name is typed, or the first, or the one moved to" {
  play(() => {
    (school, id) = first_steps()
    tab = school.tess.open_tab("/builder/{id}")
    for name in ["6. Chassé from Promenade", "5. Whisk"] { tab.click("Remove {name}") }
    tries: [(Str, [Str], Str)] = [
      ("Whisk", ["enter"], "Whisk"),
      ("Whis", ["enter"], "Back Whisk"),
      ("Whisk", ["up", "enter"], "Back Whisk"),
    ]
    for (typed, keys, added) in tries {
      tab.type(field, typed)
      for key in keys { tab.press(key) }
      expect school.drafted(id)[4..] == [added]
      tab.click("Remove 5. {added}")
    }

    tab.type(field, "Whisk")
    tab.click(css(".choice-name", text: "Back Whisk"))
    expect school.drafted(id)[4..] == ["Back Whisk"]
  })
}

test "a figure whose name is typed is added even if it doesn't join up" {
  play(() => {
    (school, id) = first_steps()
    _ = school.head.send(Server.syllabus.add(:waltz, sketch("Right Whisk", right, right).details()))
    tab = school.tess.open_tab("/builder/{id}")
    tab.type(field, "whisk ")
    expect tab.texts(css(".group, .choice-name"))
      == ["Joins up here", "Right Whisk", "Needs another foot or hold", "Back Whisk", "Whisk"]
    expect highlighted(tab) == ["Whisk"]
    tab.press("enter")
    expect school.drafted(id)[6..] == ["Whisk"]
    expect tab.texts(css(".line:has(.join.danger) :is(.ordinal, .figure-name)")) == ["7", "Whisk"]
  })
}
