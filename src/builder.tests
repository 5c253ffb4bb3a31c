// A teacher at work in the builder.
import test_tabs { BrowserTab, css }
import server/scenarios { wait }
import ./main { play }
import ./school { open_school }

with scenarios

fn pick(tab: BrowserTab, name: Str) { tab.click(css(".choice-name", text: name)) }
fn arranged(tab: BrowserTab) -> List<Text> { tab.texts(css(".figure-name")) }

test "the picker leads with what can follow, and leaves out what can't be released" with test_tabs {
  play(() => {
    school = open_school()
    school.withdraw("Left Change")
    id = school.draft("First Waltz", [])
    tab = school.tess.open_tab("/builder/{id}")
    expect tab.texts(css(".choice-name")) == ["Chassé", "Natural Turn", "Right Change", "Whisk"]
    pick(tab, "Whisk")
    expect tab.texts(css(".joins .choice-name")) == ["Chassé"]
    tab.press_in("Find a figure", "enter")
    expect tab.texts(css(".joins .choice-name")) == ["Natural Turn", "Right Change"]
    tab.type("Find a figure", "nat")
    tab.press_in("Find a figure", "enter")

    expect tab.texts(css(".span")) == ["Beats 1–3", "Beats 4–6", "Beats 7–12"]
    expect tab.count(css(".join.success")) == 2
    expect school.drafted(id) == ["Whisk", "Chassé", "Natural Turn"]
  })
}

test "a figure can be inserted in the middle, where both of its joins count" with test_tabs {
  play(() => {
    school = open_school()
    tab = school.tess.open_tab("/builder/{school.draft("First Waltz", ["Chassé", "Right Change"])}")
    tab.click("Insert before 2. Right Change")
    expect tab.texts(css(".joins .choice-name")) == ["Natural Turn"]
    expect tab.texts(css(".follows .choice-name")) == ["Right Change"]
    pick(tab, "Natural Turn")
    tab.click("Add at the end")
    pick(tab, "Whisk")
    expect arranged(tab) == ["Chassé", "Natural Turn", "Right Change", "Whisk"]
  })
}

test "removing a figure shows the join that it breaks, and can be undone" with test_tabs {
  play(() => {
    school = open_school()
    id = school.draft("First Waltz", ["Natural Turn", "Right Change", "Whisk"])
    tab = school.tess.open_tab("/builder/{id}")
    tab.click("Remove 2. Right Change")
    expect tab.texts(css(".faulty .figure-name")) == ["Whisk"]
      and tab.count(css(".join.success")) == 0
    expect tab.is_visible(
      "Natural Turn leaves the right foot free, but Whisk needs the left foot free."
    )
    tab.click("Undo")
    expect school.drafted(id) == ["Natural Turn", "Right Change", "Whisk"]
  })
}

test "a figure can be moved with the keys" with test_tabs {
  play(() => {
    school = open_school()
    id = school.draft("First Waltz", ["Chassé", "Whisk", "Natural Turn"])
    tab = school.tess.open_tab("/builder/{id}")
    tab.focus(css(".arrangement > li:first-child > button"))
    for key in ["space", "down", "space"] { tab.press(key) }
    expect school.drafted(id) == ["Whisk", "Chassé", "Natural Turn"]
  })
}

test "a figure shows at once and is added once, whatever the network does" with test_tabs {
  play(() => {
    school = open_school()
    id = school.draft("First Waltz", [])
    tab = school.tess.open_tab("/builder/{id}")
    tab.set_network(each(:lost_request(1), :lost_reply(1), :repeat(5s)))
    pick(tab, "Natural Turn")
    expect arranged(tab) == ["Natural Turn"]
    wait(45s)
    expect arranged(tab) == ["Natural Turn"] and school.drafted(id) == ["Natural Turn"]
  })
}

test "a figure that can't be saved goes away again, and the teacher is told" with test_tabs {
  play(() => {
    school = open_school()
    tab = school.tess.open_tab("/builder/{school.draft("First Waltz", [])}")
    tab.set_network(:offline)
    pick(tab, "Whisk")
    wait(1m)
    expect arranged(tab).is_empty() and tab.has_text(css("body"), "The server can't be reached")
  })
}
