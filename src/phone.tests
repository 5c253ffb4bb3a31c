// Long words on a phone's screen. These tests need layout, so they run in Chromium.
import calls { Edit }
import test_tabs { BrowserTab, css }
import server/scenarios
import ../share/figures { Details }
import ./main { play }
import ./school { open_sample_school }
import ./syllabus

with scenarios, test_tabs

const width = 390

test "a withdrawn figure's long name is shown whole in Repairs and the builder" {
  set_time_limit(2m)
  play(() => {
    (school, name) = (open_sample_school(), "Reverseway".repeat(6))
    figure = school.figure("Reverse Turn")
    renaming = Edit.of(figure.details(), Details { ..figure.details(), name })
    _ = school.head.send(Server.syllabus.correct(figure.id, renaming))
    school.withdraw(name)

    tab = school.head.open_tab("/")
    tab.resize(width, 800)
    for address in ["/repairs", "/builder/{school.routine("First Steps Waltz")}"] {
      tab.visit(address)
      expect not tab.overflows_horizontally(css("html, .withdrawn"))
      expect tab.texts(css(".withdrawn")).all(it => it == name)
      expect tab.bounding_boxes(css(".withdrawn"))
        .all(it => it.x >= 0.0 and it.x + it.width <= F64(width))
    }
  })
}
