// A teacher at work in the builder.
import calls { Edit }
import test_tabs { BrowserTab, css }
import server/scenarios { becomes_true, wait }
import ../share/plans { Entry }
import ./drafts
import ./main { play }
import ./school { first_steps, open_school }

with scenarios

fn pick(tab: BrowserTab, name: Str) { tab.click(css(".choice-name", text: name)) }
fn arranged(tab: BrowserTab) -> List<Text> { tab.texts(css(".figure-name")) }

test "the picker leads with what can follow, and leaves out what can't be released" with test_tabs {
  play(() => {
    school = open_school()
    school.withdraw("Left Change")
    id = school.draft("First Waltz", [])
    tab = school.tess.open_tab("/builder/{id}")
    expect tab.texts(css(".choice-name")) == ["Chassé", "Natural Turn", "Right Change", "Whisk"]
    pick(tab, "Whisk")
    expect tab.texts(css(".joins .choice-name")) == ["Chassé"]
    expect tab.texts(css(".picker h2, .picker > p")) == ["After Whisk", "Right foot · Promenade"]
    expect tab.texts(css(".joins small")) == ["3 beats → Right foot · Closed"]
    expect tab.texts(css(".line .stance")) == ["Left foot · Closed", "Right foot · Promenade"]
    tab.press_in("Find a figure", "enter")
    expect tab.texts(css(".joins .choice-name")) == ["Natural Turn", "Right Change"]
    tab.type("Find a figure", "nat")
    tab.press_in("Find a figure", "enter")

    expect tab.texts(css(".span")) == ["Beats 1–3", "Beats 4–6", "Beats 7–12"]
    expect tab.count(css(".join.success")) == 2
    expect school.drafted(id) == ["Whisk", "Chassé", "Natural Turn"]
  })
}

test "a figure can be inserted in the middle, where both of its joins count" with test_tabs {
  play(() => {
    school = open_school()
    tab = school.tess.open_tab("/builder/{school.draft("First Waltz", ["Chassé", "Right Change"])}")
    tab.click("Insert before 2. Right Change")
    expect tab.texts(css(".joins .choice-name")) == ["Natural Turn"]
    expect tab.texts(css(".follows .choice-name")) == ["Right Change"]
    pick(tab, "Natural Turn")
    tab.click("Add at the end")
    pick(tab, "Whisk")
    expect arranged(tab) == ["Chassé", "Natural Turn", "Right Change", "Whisk"]
  })
}

test "removing a figure shows the join that it breaks, and can be undone" with test_tabs {
  play(() => {
    school = open_school()
    id = school.draft("First Waltz", ["Natural Turn", "Right Change", "Whisk"])
    tab = school.tess.open_tab("/builder/{id}")
    tab.click("Remove 2. Right Change")
    expect tab.texts(css(".faulty .figure-name")) == ["Whisk"]
      and tab.count(css(".join.success")) == 0
    expect tab.is_visible(
      "Natural Turn leaves the right foot free, but Whisk needs the left foot free."
    )
    tab.click("Undo")
    expect school.drafted(id) == ["Natural Turn", "Right Change", "Whisk"]
  })
}

test "a figure can be moved with the keys" with test_tabs {
  play(() => {
    school = open_school()
    id = school.draft("First Waltz", ["Chassé", "Whisk", "Natural Turn"])
    tab = school.tess.open_tab("/builder/{id}")
    tab.focus(css(".arrangement > li:first-child > button"))
    for key in ["space", "down", "space"] { tab.press(key) }
    expect school.drafted(id) == ["Whisk", "Chassé", "Natural Turn"]
  })
}

test "a figure shows at once and is added once, whatever the network does" with test_tabs {
  play(() => {
    school = open_school()
    id = school.draft("First Waltz", [])
    tab = school.tess.open_tab("/builder/{id}")
    tab.set_network(each(:lost_request(1), :lost_reply(1), :repeat(5s)))
    pick(tab, "Natural Turn")
    expect arranged(tab) == ["Natural Turn"]
    wait(45s)
    expect arranged(tab) == ["Natural Turn"] and school.drafted(id) == ["Natural Turn"]
  })
}

test "a figure that can't be saved goes away again, and the teacher is told" with test_tabs {
  play(() => {
    school = open_school()
    tab = school.tess.open_tab("/builder/{school.draft("First Waltz", [])}")
    tab.set_network(:offline)
    pick(tab, "Whisk")
    wait(1m)
    expect arranged(tab).is_empty() and tab.has_text(css("body"), "The server can't be reached")
  })
}

test "the builder offers links for a broken join, and repairs for a withdrawn figure"
    with test_tabs {
  play(() => {
    school = open_school()
    id = school.draft("First Waltz", ["Chassé", "Natural Turn", "Whisk"])
    tab = school.tess.open_tab("/builder/{id}")
    expect tab.texts(css(".passage-name")) == ["Right Change", "Natural Turn, then Right Change"]
    expect tab.texts(css(".passage-beats")) == ["3 beats", "6 + 3 beats"]
    tab.click("Link them with Right Change")

    school.withdraw("Natural Turn")
    expect becomes_true(15s, () => tab.is_disabled("Release to students"))
    tab.click("Replace it with Right Change, then Left Change")
    tab.click("Release to students")
    expect school.released(id) == ["Chassé", "Right Change", "Left Change", "Right Change", "Whisk"]
  })
}

test "a cue can have 120 characters, and its form stays open with more" with test_tabs {
  play(() => {
    (school, id) = first_steps()
    tab = school.tess.open_tab("/builder/{id}")
    tab.click("Cue for 1. Natural Turn")
    tab.type("Cue", "é".repeat(121))
    tab.click("Save cue")
    expect tab.is_visible("Keep the cue to 120 characters.") and tab.is_visible("Save cue")
    expect school.cues(id).1 == []

    tab.type("Cue", "é".repeat(120))
    tab.click("Save cue")
    expect not tab.is_visible("Save cue")
    expect school.cues(id).1 == ["1. Natural Turn: {"é".repeat(120)}"]
  })
}

test "a link is refused if the figure after it has gone meanwhile, and the teacher is told"
    with test_tabs {
  play(() => {
    school = open_school()
    id = school.draft("First Waltz", ["Natural Turn", "Whisk"])
    tab = school.tess.open_tab("/builder/{id}")
    tab.set_network(:late_request(2s))
    tab.click("Link them with Right Change")
    school.tess.send(Server.drafts.arrange(id, :remove(1)))
    expect becomes_true(15s, () => tab.screen().contains("has just been changed"))
    expect school.drafted(id) == ["Natural Turn"]
  })
}

// ## Undoing a removal

fn undo(tab: BrowserTab, name: Str) {
  toast = tab.texts(css("[data-kind]")).find_where(it => it.contains("Removed {name}."))
    else panic("there's no such toast")
  tab.click(css("[data-kind]:nth-of-type({toast + 1}) button", text: "Undo"))
}

test "two figures side by side can be removed, and both brought back" with test_tabs {
  play(() => {
    school = open_school()
    id = school.draft("First Waltz", ["Natural Turn", "Right Change", "Whisk", "Chassé"])
    tab = school.tess.open_tab("/builder/{id}")
    tab.click("Remove 2. Right Change")
    tab.click("Remove 2. Whisk")
    undo(tab, "Right Change")
    undo(tab, "Whisk")
    expect school.drafted(id) == ["Natural Turn", "Right Change", "Whisk", "Chassé"]
  })
}

test "Undo puts the last figure back before any that were added since" with test_tabs {
  play(() => {
    school = open_school()
    id = school.draft("First Waltz", ["Right Change", "Whisk"])
    tab = school.tess.open_tab("/builder/{id}")
    tab.click("Remove 2. Whisk")
    pick(tab, "Chassé")
    undo(tab, "Whisk")
    expect school.drafted(id) == ["Right Change", "Whisk", "Chassé"]
  })
}

test "Undo brings back a cue that was still being saved" with test_tabs {
  play(() => {
    school = open_school()
    tab = school.tess.open_tab("/builder/{school.draft("First Waltz", ["Whisk", "Chassé"])}")
    tab.set_network(:late_request(3s))
    tab.click("Cue for 2. Chassé")
    tab.type("Cue", "Stay up")
    tab.click("Save cue")
    tab.click("Remove 2. Chassé")
    expect arranged(tab) == ["Whisk"]
    wait(8s)
    tab.set_network(:ok)
    undo(tab, "Chassé")
    expect tab.texts(css(".cue")) == ["Stay up"]
  })
}

test "Undo is refused if the routine has filled up meanwhile" with test_tabs {
  set_time_limit(2m)
  play(() => {
    (school, id) = first_steps()
    school.append(id, List.filled(94, "Natural Turn"))
    tab = school.tess.open_tab("/builder/{id}")
    tab.click("Remove 1. Natural Turn")
    spin = Entry { id: -1, figure_id: school.figure("Natural Spin Turn").id }
    school.tess.send(Server.drafts.arrange(id, :insert([spin], none)))
    undo(tab, "Natural Turn")
    expect tab.is_visible("A routine can have up to 100 figures.")
    drafted = school.drafted(id)
    expect drafted.size == 100
    expect drafted.first() == "Right Closed Change" and drafted.last() == "Natural Spin Turn"
  })
}

type Place = Int where 0 <= it < 4

// To toggle a figure is to remove it, or else to undo that.
type Step = toggle(Place) | cue_and_remove(Place) | append
type Steps = List<Step> where it.size <= 10

test "Undo gives each figure its place and its cue again, in any order" (steps: Steps)
    with test_tabs {
  set_time_limit(5m)
  play(() => {
    names: [Str] = ["Natural Turn", "Right Change", "Whisk", "Chassé"]
    school = open_school()
    id = school.draft("First Waltz", names[..3])
    tab = school.tess.open_tab("/builder/{id}")
    var entries = copy school.seen(id).value.plan.entries, removed = Set<Int>()
    for turn, step in steps {
      match step {
        :append => if entries.size < names.size {
          pick(tab, names[entries.size])
          entries.push(school.seen(id).value.plan.entries.last() else panic("it was just added"))
        }
        :toggle(at) | :cue_and_remove(at) => {
          Entry { id: entry_id, cue, .. } = copy entries.get(at) else continue
          if removed.swap_remove(entry_id) {
            undo(tab, names[at])
            continue
          }

          position = entries[..at].count(it => not removed.has(it.id))
          if step is :cue_and_remove(_) { tab.set_network(:late_request(500ms)) }
          tab.click("Remove {position + 1}. {names[at]}")
          _ = removed.add(entry_id)
          if step is :cue_and_remove(_) {
            // The head teacher's cue overtakes the removal.
            cueing = Server.drafts.set_cue(id, entry_id, Edit.of(cue, "Cue {turn}"))
            entries[at].cue = school.head.send(cueing)
            tab.set_network(:ok)
            wait(700ms)
          }
        }
      }
    }

    for at, entry in entries {
      if removed.has(entry.id) { undo(tab, names[at]) }
    }

    expect school.seen(id).value.plan.entries == entries
  })
}

// ## Releasing

test "a teacher raises a routine's level, writes a cue and releases it" with test_tabs {
  play(() => {
    school = open_school()
    id = school.draft("Medal Waltz", ["Whisk", "Weave"])
    tab = school.tess.open_tab("/builder/{id}")
    expect tab.is_visible("1 thing to fix before this can be released.")
    expect tab.is_disabled("Release to students")
    tab.click("Details")
    tab.type("Level", "silver")
    tab.click("Save")
    tab.click("Cue for 2. Weave")
    tab.type("Cue", "Stay up")
    tab.click("Save cue")
    tab.click("Release to students")
    expect tab.texts(css("hgroup .status")) == ["Released"]
    expect school.sam.open_tab("/routines/{id}").texts(css("li:nth-child(2) .cue")) == ["Stay up"]
  })
}

test "a withdrawal that overtakes a release stops it, and the teacher is told" with test_tabs {
  play(() => {
    school = open_school()
    id = school.draft("First Waltz", ["Whisk", "Chassé"])
    tab = school.tess.open_tab("/builder/{id}")
    tab.set_network(:late_request(2s))
    tab.click("Release to students")
    school.withdraw("Whisk")
    refusal = "This routine can't be released. Whisk has been withdrawn from the syllabus."
    expect becomes_true(15s, () => tab.is_visible(refusal))
    expect school.released(id) fails e and e.kind is :not_found
    expect becomes_true(15s, () => tab.texts(css(".faulty .figure-name")) == ["Whisk"])
  })
}

test "a teacher discards changes, takes a routine back and deletes it" with test_tabs {
  play(() => {
    school = open_school()
    id = school.draft("First Waltz", ["Whisk", "Chassé"])
    school.release(id)
    tab = school.tess.open_tab("/builder/{id}")
    pick(tab, "Natural Turn")
    expect tab.texts(css("hgroup .status")) == ["Changed since release"]
    for label in ["More", "Discard changes", "Discard them"] { tab.click(label) }
    expect arranged(tab) == ["Whisk", "Chassé"]
    for label in ["More", "Take back", "Take it back"] { tab.click(label) }
    expect tab.texts(css("hgroup .status")) == ["Draft"]
    for label in ["More", "Delete", "Delete it"] { tab.click(label) }
    expect tab.address() == "/builder" and not tab.is_visible("First Waltz")
  })
}
