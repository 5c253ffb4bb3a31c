import calls { Seen }
import test_tabs { css }
import server/scenarios
import ./account { signed_in }
import ./main { play }
import ./people { invited }

test "a head teacher loads the sample once, and a teacher can't" with scenarios, test_tabs {
  play(() => {
    (head, (tess, _)) = (signed_in("head"), invited("tess", :teacher))
    expect tess.send(Server.sample.load()) fails e and e.kind is :forbidden
    tab = head.open_tab("/syllabus")
    tab.click("Load the sample syllabus")
    expect tab.texts(css("[role=tab]")) == ["Waltz", "Quickstep", "Rumba"]
    tab.click("Routines")
    expect tab.count(css("h3")) == 4
    expect head.send(Server.sample.load()) fails e
      and e.message == "The sample is only for an empty syllabus."
  })
}
