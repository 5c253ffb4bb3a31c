// What becomes of a withdrawn figure's cue when it's replaced.
import calls { Seen }
import test_tabs { BrowserTab, css }
import server/scenarios { becomes_true, wait }
import ../share/plans { Cue }
import ./main { play }
import ./repair_steps {
  changes, first_steps_form, first_steps_without, name_of, pick, repair_button,
}
import ./school { open_sample_school, open_school }
import ./syllabus

with scenarios, test_tabs

const corner = "Start in the corner"
const on_figure_3: [Cue] = ["", "", corner]
const music = "Wait for the music"
const pair = "Left Closed Change, then Reverse Corté"

fn repair_first_steps(tab: BrowserTab) {
  pick(tab, 3, pair)
  tab.click(repair_button)
}

test "a repair moves the cue to the first new figure, unless its box is unticked" {
  play(() => {
    (school, id) = first_steps_without("Reverse Turn", on_figure_3)
    tab = school.tess.open_tab("/repairs")
    expect tab.texts(css("form h2")) == ["First Steps Waltz", "Silver Medal Waltz"]
    expect tab.texts(css("{first_steps_form} .cue")) == [corner]
    expect tab.count("Keep this cue") == 1 and tab.is_checked("Keep this cue")
    clicks = each(0, 1, 2)
    for _ in 0..clicks { tab.click("Keep this cue") }
    repair_first_steps(tab)

    kept: List<Text> = if clicks == 1 { [] } else { ["3. Left Closed Change: {corner}"] }
    expect school.cues(id) == (kept, kept)
    expect school.released(id)[2..4] == ["Left Closed Change", "Reverse Corté"]
    for screen in ["routines", "builder"] {
      tab.visit("/{screen}/{id}")
      expect tab.is_visible("Waltz · 7 figures · 24 beats · 8 bars")
    }

    expect tab.texts(css("hgroup .status")) == ["Released"]
  })
}

test "a draft's own cue moves whatever the box says, and students don't see it" {
  play(() => {
    (school, id) = first_steps_without("Reverse Turn", on_figure_3)
    (own, is_ticked) = (each(Cue(music), Cue("")), each(true, false))
    school.write_cue(id, 2, own)
    tab = school.tess.open_tab("/repairs")
    expect tab.texts(css(".cue")) == [corner]
    if not is_ticked { tab.click("Keep this cue") }
    repair_first_steps(tab)

    (released, drafted) = school.cues(id)
    expect released.join("") == if is_ticked { "3. Left Closed Change: {corner}" } else { "" }
    expect drafted.join("") == if own == "" { "" } else { "3. Left Closed Change: {music}" }
  })
}

test "each place has its own box, even if the cues are the same" {
  play(() => {
    school = open_school()
    id = school.draft("Turns", ["Natural Turn", "Natural Turn", "Natural Turn"])
    for position in 0..2 { school.write_cue(id, position, "Smile") }
    school.release(id)
    school.write_cue(id, 2, "Smile")
    school.withdraw("Natural Turn")

    tab = school.tess.open_tab("/repairs")
    expect tab.count("Keep this cue") == 2
    for place in 1..=3 {
      tab.click(
        css("[aria-label='Replace {place}. Natural Turn'] .passage-name", text: name_of(changes))
      )
    }

    tab.click(css("[aria-label='Replace 1. Natural Turn'] [type=checkbox]"))
    tab.click("Repair and release")
    expect school.cues(id)
      == (["3. Right Change: Smile"], ["3. Right Change: Smile", "5. Right Change: Smile"])
  })
}

test "unticking one cue doesn't drop another that's released in its place" {
  play(() => {
    (school, id) = first_steps_without("Reverse Turn", on_figure_3)
    tab = school.tess.open_tab("/repairs")
    tab.click("Keep this cue")
    tab.set_network(:offline)
    school.head.send(Server.syllabus.reinstate(Seen.of(school.figure("Reverse Turn"))))
    school.write_cue(id, 2, music)
    school.release(id)
    school.withdraw("Reverse Turn")
    tab.set_network(:ok)
    is_reloaded = each(false, true)
    if is_reloaded { tab.reload() }

    expect becomes_true(1m, () => tab.is_visible(music)) and tab.is_checked("Keep this cue")
    repair_first_steps(tab)

    // A screen that has changed under the teacher stops their first press.
    if not is_reloaded { repair_first_steps(tab) }
    expect school.cues(id).0 == ["3. Left Closed Change: {music}"]
  })
}

test "replacing a figure in the builder moves its cue, and changes nothing for students" {
  play(() => {
    (school, id) = first_steps_without("Reverse Turn", on_figure_3)
    school.tess.open_tab("/builder/{id}").click("Replace it with {pair}")
    expect school.cues(id) == (["3. Reverse Turn: {corner}"], ["3. Left Closed Change: {corner}"])
    tab = school.sam.open_tab("/routines/{id}")
    expect tab.texts(css("li:nth-child(3) :is(.withdrawn, .cue)")) == ["Reverse Turn", corner]
  })
}

test "the builder moves a cue that was saved after its screen was drawn" {
  play(() => {
    (school, id) = first_steps_without("Reverse Turn", on_figure_3)
    tab = school.tess.open_tab("/builder/{id}")
    tab.set_network(:late_request(2s))
    tab.click("Replace it with {pair}")
    school.write_cue(id, 2, music)
    wait(5s)
    expect school.cues(id).1 == ["3. Left Closed Change: {music}"]
  })
}

test "a single figure takes the cue, the beats and the bars of the one that it replaces" {
  play(() => {
    school = open_sample_school()
    id = school.routine("Bronze Medal Rumba")
    school.write_cue(id, 1, "Long arm")
    school.release(id)
    school.withdraw("Fan")
    tab = school.tess.open_tab("/repairs")
    expect tab.texts(css(".passage-name")) == ["Closed Hip Twist"]
    expect tab.is_visible("Change a neighbor too")
    tab.click(css(".passage input"))
    tab.click("Repair and release")

    tab.visit("/routines/{id}")
    expect tab.is_visible("Rumba · 7 figures · 48 beats · 12 bars")
    expect tab.texts(css("li:nth-child(2) :is(.figure-name, .cue, .place > *)"))
      == ["Closed Hip Twist", "Long arm", "Beats 9–16", "Bars 3–4"]
  })
}
