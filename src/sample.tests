import calls { Seen }
import test_tabs { css }
import server/scenarios
import ./account { signed_in }
import ./main { play }
import ./people { invited }
import ./syllabus

test "a head teacher loads the sample once, and a teacher can't" with scenarios, test_tabs {
  play(() => {
    (head, (tess, _)) = (signed_in("head"), invited("tess", :teacher))
    expect tess.send(Server.sample.load()) fails e and e.kind is :forbidden
    tab = head.open_tab("/syllabus")
    tab.click("Load the sample syllabus")
    expect tab.texts(css("[role=tab]")) == ["Waltz", "Quickstep", "Rumba"]
    tab.click("Routines")
    expect tab.count(css("h3")) == 4
    expect head.send(Server.sample.load()) fails e
      and e.message == "The sample is only for an empty syllabus."
  })
}

test "a sample routine that loses two figures is repaired, and keeps its length"
    with scenarios, test_tabs {
  play(() => {
    head = signed_in("head")
    head.send(Server.sample.load())
    for figure in head.send(Server.syllabus.list()) {
      if figure.name is "Hesitation Change" | "Weave from Promenade" {
        head.send(Server.syllabus.withdraw(Seen.of(figure), ""))
      }
    }

    tab = head.open_tab("/")
    expect tab.count(css(".lost")) == 2
      and tab.count(css(".lost:is(:nth-child(3), :nth-child(9))")) == 2
    tab.visit("/repairs")
    expect tab.texts(css(".loss > small")) == ["Bronze, 6 beats.", "Silver, 6 beats."]
    tab.click(css(".passage-name", text: "Wing, then Outside Change"))
    expect tab.is_disabled("Repair and release")
    tab.click(css(".passage-name", text: "Reverse Corté, then Double Reverse Spin"))
    tab.click("Repair and release")

    tab.click("Routines")
    tab.click("Silver Medal Waltz")
    expect tab.is_visible("Waltz · 14 figures · 48 beats · 16 bars")
    names = tab.texts(css(".figure-name"))
    expect names[2..4] == ["Reverse Corté", "Double Reverse Spin"]
    expect names[9..11] == ["Wing", "Outside Change"]
    expect tab.texts(css(".timing"))[1..4] == ["Step on 1& 2 3", "Step on 1 2 3", "Step on 1 2& 3"]
  })
}

test "a long list of repairs is cut short until the teacher asks for it all"
    with scenarios, test_tabs {
  play(() => {
    tab = signed_in("head").open_tab("/syllabus")
    for label in [
      "Load the sample syllabus",
      "Reverse Turn",
      "Withdraw",
      "Withdraw it",
      "Builder",
      "First Steps Waltz",
    ] {
      tab.click(label)
    }

    expect tab.count(css(".passage")) == 4
    tab.click("Show all 5")
    expect tab.count(css(".passage")) == 5
  })
}
