import test_tabs { css }
import server/scenarios
import ./account { signed_in }
import ./main { play }
import ./people { invited }
import ./repair_steps { pick, repair_button }

test "a head teacher loads the sample once, and a teacher can't" with scenarios, test_tabs {
  play(() => {
    (head, (tess, _)) = (signed_in("head"), invited("tess", :teacher))
    expect tess.send(Server.sample.load()) fails e and e.kind is :forbidden
    tab = head.open_tab("/syllabus")
    tab.click("Load the sample syllabus")
    expect tab.texts(css("[role=tab]")) == ["Waltz", "Quickstep", "Rumba"]
    tab.click("Routines")
    expect tab.count(css("h3")) == 4
    expect head.send(Server.sample.load()) fails e
      and e.message == "The sample is only for an empty syllabus."
  })
}

test "the example in README.md runs as shown" with scenarios, test_tabs {
  play(() => {
    tab = signed_in("head").open_tab("/")
    for label in ["Syllabus", "Load the sample syllabus", "Routines", "First Steps Waltz"] {
      tab.click(label)
    }

    expect tab.is_visible("Waltz · 6 figures · 24 beats · 8 bars")
    expect tab.texts(css("li:nth-child(3) :is(.figure-name, .place b)"))
      == ["Reverse Turn", "Beats 10–15"]

    for label in ["Reverse Turn", "Withdraw"] { tab.click(label) }
    expect tab.is_visible(
      "A replacement will be offered in: First Steps Waltz, Silver Medal Waltz."
    )
    tab.click("Withdraw it")
    expect tab.texts(css(".tally")) == ["2"]

    tab.click(css("nav [href='/repairs']"))
    expect tab.texts(css(".context"))[0]
      == "Right Closed Change → 3. Reverse Turn → Double Reverse Spin"
    pick(tab, 3, "Left Closed Change, then Reverse Corté")
    tab.click(repair_button)
    expect tab.is_visible("Repaired. Students can see the new version.")

    tab.click("Routines")
    expect tab.texts(css(".card:has(.danger) :is(.danger, h3)"))
      == ["Needs repair", "Silver Medal Waltz"]
    tab.click("First Steps Waltz")
    expect tab.is_visible("Waltz · 7 figures · 24 beats · 8 bars")
    expect tab.texts(css(".figure-name, .place b"))[4..8]
      == ["Left Closed Change", "Beats 10–12", "Reverse Corté", "Beats 13–15"]
  })
}
