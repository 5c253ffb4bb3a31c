import test_tabs { css }
import server/scenarios
import ./main { play }
import ./school { open_school }

test "a stray click beside a form loses none of what was typed" with scenarios, test_tabs {
  set_time_limit(2m)
  play(() => {
    school = open_school()
    forms: List<(Text, Text, Text)> = [
      ("/syllabus", "Add a figure", "Teaching note"),
      ("/syllabus/{school.figure("Whisk").id}", "Edit", "Teaching note"),
      ("/syllabus/{school.figure("Weave").id}", "Withdraw", "Reason, which students see too"),
      ("/builder", "New routine", "Note for students"),
      ("/builder/{school.draft("First Waltz", [])}", "Details", "Note for students"),
    ]
    for (address, button, field) in forms {
      tab = school.head.open_tab(address)
      tab.click(button)
      tab.type(field, "Keep the frame.")
      tab.point_at(css("dialog[open]"), -20.0, 20.0)
      tab.pointer_down()
      tab.pointer_up()
      expect tab.count(css("dialog[open]")) == 1 and tab.value(field) == "Keep the frame."
      tab.press("escape")
      expect tab.count(css("dialog[open]")) == 0
      tab.close()
    }
  })
}
