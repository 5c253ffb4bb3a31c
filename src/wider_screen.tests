// Picking repairs that change a neighbor too, on the Repairs screen.
import test_tabs { css }
import server/scenarios { becomes_true }
import ../share/plans { Cue }
import ./main { play }
import ./repair_steps {
  first_steps_form, first_steps_without, hesitation, name_of, natural, offers, pick, repair_button,
  spin,
}

with scenarios, test_tabs

const written: [Cue] = ["", "Corner", "Heel turn", "Rise late", "Look left", "Small steps"]

test "with no repair of the figure alone, the wider ones show at once" {
  play(() => {
    (school, id) = first_steps_without(spin)
    tab = school.tess.open_tab("/repairs")
    expect offers(tab, "[aria-label='Silver Medal Waltz']").map(it => Text(it.cut(' ').0))
      == List.filled(6, Text("3–4"))
    found = offers(tab, first_steps_form)
    expect found.size == 15 and found[0] == "3–4 {name_of(hesitation)}"
    expect ["3–4", "2–4", "4–6"].map(span => found.count(it => it.starts_with(span))) == [2, 3, 10]
    expect tab.texts(css("{first_steps_form} .mark")) == List.filled(4, Text("Ends differently"))
    expect tab.count(css("{first_steps_form} .passage:nth-child(n + 12) .mark")) == 4
    expect tab.texts(css("{first_steps_form} .taken-out"))[0]
      == "In place of 3–4: Reverse Turn, Double Reverse Spin"

    pick(tab, 4, "3–4 {name_of(hesitation)}")
    tab.click(repair_button)
    expect school.released(id) == [
      "Natural Turn",
      "Right Closed Change",
      "Left Closed Change",
      "Hesitation Change",
      "Whisk",
      "Chassé from Promenade",
    ]
    expect school.drafted(id) == school.released(id)
    tab.visit("/builder/{id}")
    expect tab.is_visible("Waltz · 6 figures · 24 beats · 8 bars")
    expect tab.texts(css("hgroup .status")) == ["Released"]
  })
}

test "otherwise they wait behind a button" {
  play(() => {
    (school, _) = first_steps_without("Reverse Turn")
    tab = school.tess.open_tab("/repairs")
    tab.click(css("{first_steps_form} button", text: "Show all 5"))
    own = offers(tab, first_steps_form)
    expect own.size == 5 and own[0] == "Left Closed Change, then Reverse Corté"
    expect own[4] == "Double Reverse Spin, then Double Reverse Spin"

    tab.click(css("{first_steps_form} button", text: "Change a neighbor too"))
    found = offers(tab, first_steps_form)
    expect found.size == 14 and found[..5] == own
    expect not found.any(it => it.starts_with("2–3 Right Closed Change, then"))
  })
}

test "a pick settles each withdrawn figure in its stretch, and clears one that it overlaps" {
  play(() => {
    (school, id) = first_steps_without(spin)
    school.withdraw("Chassé from Promenade")
    tab = school.tess.open_tab("/repairs")
    (settled, checked) =
      (css("{first_steps_form} .settled"), css("{first_steps_form} :checked + * .passage-name"))
    pick(tab, 4, "4–6 {name_of(natural)}")
    expect tab.texts(settled) == List.filled(2, "Settled. Figures 4–6 become {name_of(natural)}.")
    expect not tab.is_disabled(repair_button)

    pick(tab, 4, "3–4 {name_of(hesitation)}")
    expect tab.texts(settled) == ["Settled. Figures 3–4 become {name_of(hesitation)}."]
    expect tab.texts(checked) == [name_of(hesitation)] and tab.is_disabled(repair_button)

    pick(tab, 6, "5–6 Reverse Turn")
    expect tab.texts(css("{first_steps_form} :checked + * .mark")) == ["Ends differently"]
    tab.click(repair_button)
    expect school.released(id) == [
      "Natural Turn",
      "Right Closed Change",
      "Left Closed Change",
      "Hesitation Change",
      "Reverse Turn",
    ]
    tab.visit("/routines/{id}")
    expect tab.is_visible("Waltz · 5 figures · 24 beats · 8 bars")
  })
}

test "a wider pick stops counting if one of its figures is withdrawn" {
  play(() => {
    (school, _) = first_steps_without(spin)
    tab = school.tess.open_tab("/repairs")
    pick(tab, 4, "3–4 {name_of(hesitation)}")
    school.withdraw("Left Closed Change")
    expect becomes_true(15s, () => tab.is_disabled(repair_button))
    expect tab.count(css(".settled")) == 0
  })
}

test "each released cue in a picked stretch has a box, and follows its figure or its beat" {
  play(() => {
    (school, id) = first_steps_without(spin, written)
    tab = school.tess.open_tab("/repairs")
    expect tab.texts(css(".cue")) == ["Rise late"]

    // A box that was unticked for another pick doesn't count.
    pick(tab, 4, "4–6 {name_of(natural)}")
    tab.click(css(".released-cue:last-child input"))
    pick(tab, 4, "2–4 Hesitation Change, then Reverse Turn")
    expect tab.texts(css(".cue")) == ["Corner", "Heel turn", "Rise late"]
    expect tab.count("Keep this cue") == 3 and tab.count(css("[type=checkbox]:checked")) == 3
    tab.click(repair_button)

    kept: List<Text> = [
      "2. Hesitation Change: Corner",
      "3. Reverse Turn: Heel turn; Rise late",
      "4. Whisk: Look left",
      "5. Chassé from Promenade: Small steps",
    ]
    expect school.cues(id) == (kept, kept)
  })
}

test "a neighbor's cue is dropped if its box is unticked" {
  play(() => {
    ((school, id), is_ticked) = (first_steps_without(spin, written), each(true, false))
    tab = school.tess.open_tab("/repairs")
    pick(tab, 4, "4–6 {name_of(natural)}")
    if not is_ticked { tab.click(css(".released-cue:nth-last-child(2) input")) }
    tab.click(repair_button)

    kept: List<Text> = [
      "2. Right Closed Change: Corner",
      "3. Reverse Turn: Heel turn",
      "4. Left Closed Change: Rise late",
      "5. Natural Turn: {if is_ticked { "Look left; " } else { "" }}Small steps",
    ]
    expect school.cues(id) == (kept, kept)
  })
}

test "a cue has one box, even if its stretch has two withdrawn figures" {
  play(() => {
    (school, _) = first_steps_without(spin, written)
    school.withdraw("Chassé from Promenade")
    tab = school.tess.open_tab("/repairs")
    expect tab.texts(css(".cue")) == ["Rise late", "Small steps"]
    pick(tab, 6, "4–6 {name_of(natural)}")
    expect tab.texts(css(".cue")) == ["Rise late", "Look left", "Small steps"]
  })
}

test "a repair is refused while its joined cues pass 120 characters" {
  play(() => {
    (first, second) = (Cue("a".repeat(59)), Cue("b".repeat(each(59, 60))))
    (school, id) = first_steps_without(spin, ["", "", "", "", first, second])
    before = school.seen(id).value
    tab = school.tess.open_tab("/repairs")
    pick(tab, 4, "4–6 {name_of(natural)}")
    tab.click(repair_button)
    if second.size == 59 {
      expect school.cues(id).0 == ["5. Natural Turn: {first}; {second}"]
      return
    }

    expect tab.has_text(css(first_steps_form), "Drop or shorten a cue")
    expect school.seen(id).value == before
    tab.click(css(".released-cue:last-child input"))
    tab.click(repair_button)
    expect school.cues(id).0 == ["5. Natural Turn: {first}"]
  })
}

test "the draft keeps each of its cues, though they have the same words" {
  play(() => {
    (school, id) = first_steps_without(spin)
    for position in [0, 2, 3] { school.write_cue(id, position, "Rise") }
    tab = school.tess.open_tab("/repairs")
    pick(tab, 4, "3–4 {name_of(hesitation)}")
    tab.click(repair_button)
    expect school.cues(id)
      == (
        [],
        ["1. Natural Turn: Rise", "3. Left Closed Change: Rise", "4. Hesitation Change: Rise"],
      )
  })
}
