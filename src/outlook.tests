// The warning before a withdrawal.
import test_tabs { css }
import server/scenarios
import ../share/figures { Beats, FigureName }
import ../share/plans { Entry, Heading }
import ../share/sketches { left, right, sketch }
import ./drafts
import ./main { play }
import ./repair_steps { padded }
import ./repairs { Impact }
import ./school { School, open_sample_school, open_school }
import ./syllabus

with scenarios, test_tabs

const waltzes: List<Text> = ["First Steps Waltz", "Silver Medal Waltz"]

fn warning_for(school: School, name: Str) -> Impact {
  school.head.send(Server.repairs.impact(school.figure(name).id))
}

test "the warning sorts the sample's routines into three groups" {
  play(() => {
    school = open_sample_school()
    expect warning_for(school, "Reverse Turn") == Impact { alone: waltzes }
    expect warning_for(school, "Double Reverse Spin") == Impact { wider: waltzes }
    expect warning_for(school, "Half Natural Turn") == Impact { stuck: ["Friday Social Quickstep"] }

    tab = school.head.open_tab("/syllabus/{school.figure("Double Reverse Spin").id}")
    tab.click("Withdraw")
    expect tab.texts(css("dialog .alert")) == [
      "A wider repair, which changes a neighbor too, will be needed in: First Steps Waltz, Silver Medal Waltz.",
    ]
  })
}

test "of the sample's 31 cases, 10 need a wider repair and one is stuck" {
  play(() => {
    school = open_sample_school()
    listed = school.head.send(Server.syllabus.list())
    found = listed.map(it => school.head.send(Server.repairs.impact(it.id)))
    expect found.sum(it => it.alone.size) == 20 and found.sum(it => it.wider.size) == 10
    expect found.sum(it => it.stuck.size) == 1
  })
}

fn add_tango(school: School, name: FigureName, beats: Beats) -> Text {
  school.head.send(Server.syllabus.add(:tango, sketch(name, left, left, beats: beats).details()))
}

test "the warning allows for repairs that overlap" {
  play(() => {
    school = open_sample_school()
    ids = [add_tango(school, "A", 1), add_tango(school, "B", 10), add_tango(school, "C", 2)]
    _ = (add_tango(school, "D", 11), add_tango(school, "E", 12))
    id = school.tess.send(Server.drafts.start(:tango, Heading { title: "Tango" }))
    entries = List.filled_by(3, i => Entry { id: i, figure_id: ids[i] })
    school.tess.send(Server.drafts.arrange(id, :insert(entries, none)))
    school.release(id)
    school.withdraw("A")
    expect warning_for(school, "C") == Impact { stuck: ["Tango"] }

    _ = add_tango(school, "F", 13)
    expect warning_for(school, "C") == Impact { wider: ["Tango"] }
    school.withdraw("C")
    tab = school.tess.open_tab("/repairs")
    expect tab.texts(css(".passage-name")) == ["D", "F", "E", "F"]
    tab.click(css("[aria-label='Replace 3. C'] .passage-name", text: "F"))
    tab.click("Repair and release")
    expect school.released(id) == ["F"]
  })
}

test "a full routine needs a wider repair if the figure alone has only pairs" {
  set_time_limit(2m)
  play(() => {
    school = open_sample_school()
    id = school.draft("Spins", ["Double Reverse Spin", "Reverse Turn"])
    figure_id = school.figure("Double Reverse Spin").id
    spins = List.filled_by(98, i => Entry { id: 2 + i, figure_id })
    school.tess.send(Server.drafts.arrange(id, :insert(spins, none)))
    school.release(id)
    expect warning_for(school, "Reverse Turn") == Impact { alone: waltzes, wider: ["Spins"] }

    school.withdraw("Reverse Turn")
    (tab, form) = (school.tess.open_tab("/repairs"), "[aria-label='Spins']")
    expect tab.count(css("{form} .passage")) == tab.count(css("{form} .taken-out"))
    offer = tab.texts(css("{form} .passage")).find_where(it => {
      it.contains("Left Closed Change, then Hesitation Change") and it.contains("In place of 2–3")
    }) else panic("that isn't offered")

    tab.click(css("{form} .passage:nth-child({offer + 1}) input"))
    tab.click(css("{form} button", text: "Repair and release"))
    tab.visit("/routines/{id}")
    expect tab.is_visible("Waltz · 100 figures · 303 beats · 101 bars")
    expect school.released(id)[1..3] == ["Left Closed Change", "Hesitation Change"]
  })
}

test "a head teacher isn't promised a repair that there's no room for" {
  play(() => {
    (school, turns) = (open_school(), each(1, 2))
    id = padded(school, 101 - turns, List.filled(turns, "Natural Turn"), :after)
    school.release(id)
    asking = Server.repairs.impact(school.figure("Natural Turn").id)
    expect school.head.send(asking) == Impact { stuck: ["Long Waltz"] }

    // Either a shorter routine or a single figure that fits is enough.
    if each(true, false) {
      school.tess.send(Server.drafts.arrange(id, :remove(school.released(id).size - 1)))
      school.release(id)
    } else {
      spin_turn = sketch("Spin Turn", right, right, beats: 6)
      _ = school.head.send(Server.syllabus.add(:waltz, spin_turn.details()))
    }

    expect school.head.send(asking) == Impact { alone: ["Long Waltz"] }
  })
}

test "a head teacher isn't promised a repair that an earlier withdrawal rules out" {
  play(() => {
    school = open_school()
    school.release(school.draft("Waiting", ["Whisk", "Weave", "Natural Turn"], level: :silver))
    asking = Server.repairs.impact(school.figure("Natural Turn").id)
    expect school.head.send(asking) == Impact { alone: ["Waiting"] }

    // No other figure is Silver, and a release's figures are all repaired in one go.
    school.withdraw("Weave")
    expect school.head.send(asking) == Impact { stuck: ["Waiting"] }
  })
}
