// What becomes of cues when a repair replaces their figures.
import calls { Seen }
import test_tabs { BrowserTab, css }
import server/scenarios { becomes_true, wait }
import ../share/picks { Choice }
import ../share/plans { Cue }
import ./main { play }
import ./repair_steps {
  two_changes, choosing, first_steps_form, first_steps_without, for_2_to_4, hesitation, name_of,
  natural, pick, repair, repair_button, spin,
}
import ./school { open_sample_school, open_school }
import ./syllabus

with scenarios, test_tabs

const corner = "Start in the corner"
const music = "Wait for the music"
const on_figure_3: [Cue] = ["", "", corner]
const written: [Cue] = ["", "Corner", "Heel turn", "Rise late", "Look left", "Small steps"]
const pair = "Left Closed Change, then Reverse Corté"

fn repair_first_steps(tab: BrowserTab) {
  pick(tab, 3, pair)
  tab.click(repair_button)
}

// ## Where they go

test "a single figure takes the cue, the beats and the bars of the one that it replaces" {
  play(() => {
    school = open_sample_school()
    id = school.routine("Bronze Medal Rumba")
    school.write_cue(id, 1, "Long arm")
    school.release(id)
    school.withdraw("Fan")
    tab = school.tess.open_tab("/repairs")
    expect tab.texts(css(".passage-name")) == ["Closed Hip Twist"]
    expect tab.is_visible("Change a neighbor too")
    tab.click(css(".passage input"))
    tab.click("Repair and release")

    tab.visit("/routines/{id}")
    expect tab.is_visible("Rumba · 7 figures · 48 beats · 12 bars")
    expect tab.texts(css("li:nth-child(2) :is(.figure-name, .cue, .place > *)"))
      == ["Closed Hip Twist", "Long arm", "Beats 9–16", "Bars 3–4"]
  })
}

test "a repair moves the cue to the first new figure, unless its box is unticked" {
  play(() => {
    (school, id) = first_steps_without("Reverse Turn", on_figure_3)
    tab = school.tess.open_tab("/repairs")
    expect tab.texts(css("form h2")) == ["First Steps Waltz", "Silver Medal Waltz"]
    expect tab.texts(css("{first_steps_form} .cue")) == [corner]
    expect tab.count("Keep this cue") == 1 and tab.is_checked("Keep this cue")
    clicks = each(0, 1, 2)
    for _ in 0..clicks { tab.click("Keep this cue") }
    repair_first_steps(tab)

    kept: List<Text> = if clicks == 1 { [] } else { ["3. Left Closed Change: {corner}"] }
    expect school.cues(id) == (kept, kept)
    expect school.released(id)[2..4] == ["Left Closed Change", "Reverse Corté"]
    for screen in ["routines", "builder"] {
      tab.visit("/{screen}/{id}")
      expect tab.is_visible("Waltz · 7 figures · 24 beats · 8 bars")
    }

    expect tab.texts(css("hgroup .status")) == ["Released"]
  })
}

test "each released cue in a picked stretch has a box, and follows its figure or its beat" {
  play(() => {
    (school, id) = first_steps_without(spin, written)
    tab = school.tess.open_tab("/repairs")
    expect tab.texts(css(".cue")) == ["Rise late"]

    // A box that was unticked for another pick doesn't count.
    pick(tab, 4, "4–6 {name_of(natural)}")
    tab.click(css(".released-cue:last-child input"))
    pick(tab, 4, "2–4 Hesitation Change, then Reverse Turn")
    expect tab.texts(css(".cue")) == ["Corner", "Heel turn", "Rise late"]
    expect tab.count("Keep this cue") == 3 and tab.count(css("[type=checkbox]:checked")) == 3
    tab.click(repair_button)

    kept: List<Text> = [
      "2. Hesitation Change: Corner",
      "3. Reverse Turn: Heel turn; Rise late",
      "4. Whisk: Look left",
      "5. Chassé from Promenade: Small steps",
    ]
    expect school.cues(id) == (kept, kept)
  })
}

test "a repair is refused while its joined cues pass 120 characters" {
  play(() => {
    (first, second) = (Cue("a".repeat(59)), Cue("b".repeat(each(59, 60))))
    (school, id) = first_steps_without(spin, ["", "", "", "", first, second])
    before = school.seen(id).value
    tab = school.tess.open_tab("/repairs")
    pick(tab, 4, "4–6 {name_of(natural)}")
    tab.click(repair_button)
    if second.size == 59 {
      expect school.cues(id).0 == ["5. Natural Turn: {first}; {second}"]
      return
    }

    expect tab.has_text(css(first_steps_form), "Drop or shorten a cue")
    expect school.seen(id).value == before
    tab.click(css(".released-cue:last-child input"))
    tab.click(repair_button)
    expect school.cues(id).0 == ["5. Natural Turn: {first}"]
  })
}

// ## Dropping one

test "each place has its own box, even if the cues are the same" {
  play(() => {
    school = open_school()
    id = school.draft("Turns", ["Natural Turn", "Natural Turn", "Natural Turn"])
    for position in 0..2 { school.write_cue(id, position, "Smile") }
    school.release(id)
    school.write_cue(id, 2, "Smile")
    school.withdraw("Natural Turn")

    tab = school.tess.open_tab("/repairs")
    expect tab.count("Keep this cue") == 2
    for place in 1..=3 {
      tab.click(
        css(
          "[aria-label='Replace {place}. Natural Turn'] .passage-name",
          text: name_of(two_changes),
        )
      )
    }

    tab.click(css("[aria-label='Replace 1. Natural Turn'] [type=checkbox]"))
    tab.click("Repair and release")
    expect school.cues(id)
      == (["3. Right Change: Smile"], ["3. Right Change: Smile", "5. Right Change: Smile"])
  })
}

test "unticking one cue doesn't drop another that's released in its place" {
  play(() => {
    (school, id) = first_steps_without("Reverse Turn", on_figure_3)
    tab = school.tess.open_tab("/repairs")
    tab.click("Keep this cue")
    tab.set_network(:offline)
    school.head.send(Server.syllabus.reinstate(Seen.of(school.figure("Reverse Turn"))))
    school.write_cue(id, 2, music)
    school.release(id)
    school.withdraw("Reverse Turn")
    tab.set_network(:ok)
    is_reloaded = each(false, true)
    if is_reloaded { tab.reload() }

    expect becomes_true(1m, () => tab.is_visible(music)) and tab.is_checked("Keep this cue")
    repair_first_steps(tab)

    // A screen that has changed under the teacher stops their first press.
    if not is_reloaded { repair_first_steps(tab) }
    expect school.cues(id).0 == ["3. Left Closed Change: {music}"]
  })
}

test "a neighbor's cue is dropped if its box is unticked" {
  play(() => {
    ((school, id), is_ticked) = (first_steps_without(spin, written), each(true, false))
    tab = school.tess.open_tab("/repairs")
    pick(tab, 4, "4–6 {name_of(natural)}")
    if not is_ticked { tab.click(css(".released-cue:nth-last-child(2) input")) }
    tab.click(repair_button)

    kept: List<Text> = [
      "2. Right Closed Change: Corner",
      "3. Reverse Turn: Heel turn",
      "4. Left Closed Change: Rise late",
      "5. Natural Turn: {if is_ticked { "Look left; " } else { "" }}Small steps",
    ]
    expect school.cues(id) == (kept, kept)
  })
}

test "a cue has one box, even if its stretch has two withdrawn figures" {
  play(() => {
    (school, _) = first_steps_without(spin, written)
    school.withdraw("Chassé from Promenade")
    tab = school.tess.open_tab("/repairs")
    expect tab.texts(css(".cue")) == ["Rise late", "Small steps"]
    pick(tab, 6, "4–6 {name_of(natural)}")
    expect tab.texts(css(".cue")) == ["Rise late", "Look left", "Small steps"]
  })
}

test "a choice drops no cue outside its own stretch" {
  play(() => {
    (school, id) = first_steps_without(spin, ["a", "b", "c", "d", "e", "f"])
    dropped_cues = school.seen(id).value.plan.entries.map(it => it.id)
    choice = Choice { ..choosing(school, 3, 4, hesitation), dropped_cues }
    repair(school.tess, id, [choice])
    kept: List<Text> = [
      "1. Natural Turn: a",
      "2. Right Closed Change: b",
      "5. Whisk: e",
      "6. Chassé from Promenade: f",
    ]
    expect school.cues(id) == (kept, kept)
  })
}

// ## The draft's own

test "a draft's own cue moves whatever the box says, and students don't see it" {
  play(() => {
    (school, id) = first_steps_without("Reverse Turn", on_figure_3)
    (own, is_ticked) = (each(Cue(music), Cue("")), each(true, false))
    school.write_cue(id, 2, own)
    tab = school.tess.open_tab("/repairs")
    expect tab.texts(css(".cue")) == [corner]
    if not is_ticked { tab.click("Keep this cue") }
    repair_first_steps(tab)

    (released, drafted) = school.cues(id)
    expect released.join("") == if is_ticked { "3. Left Closed Change: {corner}" } else { "" }
    expect drafted.join("") == if own == "" { "" } else { "3. Left Closed Change: {music}" }
  })
}

test "a draft's own cue moves by the same rules, and students don't see it" {
  play(() => {
    (school, id) = first_steps_without(spin)
    school.write_cue(id, 3, "Wait")
    repair(school.tess, id, [choosing(school, 3, 4, hesitation)])
    expect school.cues(id) == ([], ["4. Hesitation Change: Wait"])
  })
}

test "the draft keeps each of its cues, though they have the same words" {
  play(() => {
    (school, id) = first_steps_without(spin)
    for position in [0, 2, 3] { school.write_cue(id, position, "Rise") }
    tab = school.tess.open_tab("/repairs")
    pick(tab, 4, "3–4 {name_of(hesitation)}")
    tab.click(repair_button)
    expect school.cues(id)
      == (
        [],
        ["1. Natural Turn: Rise", "3. Left Closed Change: Rise", "4. Hesitation Change: Rise"],
      )
  })
}

// ## In the builder

test "replacing a figure in the builder moves its cue, and changes nothing for students" {
  play(() => {
    (school, id) = first_steps_without("Reverse Turn", on_figure_3)
    school.tess.open_tab("/builder/{id}").click("Replace it with {pair}")
    expect school.cues(id) == (["3. Reverse Turn: {corner}"], ["3. Left Closed Change: {corner}"])
    tab = school.sam.open_tab("/routines/{id}")
    expect tab.texts(css("li:nth-child(3) :is(.withdrawn, .cue)")) == ["Reverse Turn", corner]
  })
}

test "the builder moves a cue that was saved after its screen was drawn" {
  play(() => {
    (school, id) = first_steps_without("Reverse Turn", on_figure_3)
    tab = school.tess.open_tab("/builder/{id}")
    tab.set_network(:late_request(2s))
    tab.click("Replace it with {pair}")
    school.write_cue(id, 2, music)
    wait(5s)
    expect school.cues(id).1 == ["3. Left Closed Change: {music}"]
  })
}

test "the builder moves every cue in the stretch, as it's saved" {
  play(() => {
    (school, id) = first_steps_without(spin)
    for i, cue in ["Start", "Corner", "Heel turn", "Rise late", "Look left"] {
      school.write_cue(id, i, Cue(cue))
    }

    tab = school.tess.open_tab("/builder/{id}")
    tab.set_network(:late_request(2s))
    tab.click(for_2_to_4)
    school.write_cue(id, 3, "Wait")
    wait(5s)
    expect school.cues(id).1 == [
      "1. Natural Turn: Start",
      "2. Hesitation Change: Corner",
      "3. Reverse Turn: Heel turn; Wait",
      "4. Whisk: Look left",
    ]
  })
}

test "the builder refuses a repair whose cues would be too long" {
  play(() => {
    (school, id) = first_steps_without(spin)
    school.write_cue(id, 2, Cue("a".repeat(59)))
    school.write_cue(id, 3, Cue("b".repeat(60)))
    before = school.seen(id).value.plan
    tab = school.tess.open_tab("/builder/{id}")
    tab.click(for_2_to_4)
    expect tab.screen().contains("Drop or shorten a cue") and school.seen(id).value.plan == before
  })
}
