// Picking repairs that change a neighbor too, on the Repairs screen.
import test_tabs { css }
import server/scenarios { becomes_true }
import ./main { play }
import ./repair_steps {
  first_steps_form, first_steps_without, hesitation, name_of, natural, offers, pick, repair_button,
  spin,
}

with scenarios, test_tabs

test "with no repair of the figure alone, the wider ones show at once" {
  play(() => {
    (school, id) = first_steps_without(spin)
    tab = school.tess.open_tab("/repairs")
    expect offers(tab, "[aria-label='Silver Medal Waltz']").map(it => Text(it.cut(' ').0))
      == List.filled(6, Text("3–4"))
    found = offers(tab, first_steps_form)
    expect found.size == 15 and found[0] == "3–4 {name_of(hesitation)}"
    expect ["3–4", "2–4", "4–6"].map(span => found.count(it => it.starts_with(span))) == [2, 3, 10]
    expect tab.texts(css("{first_steps_form} .mark")) == List.filled(4, Text("Ends differently"))
    expect tab.count(css("{first_steps_form} .passage:nth-child(n + 12) .mark")) == 4
    expect tab.texts(css("{first_steps_form} .taken-out"))[0]
      == "In place of 3–4: Reverse Turn, Double Reverse Spin"

    pick(tab, 4, "3–4 {name_of(hesitation)}")
    tab.click(repair_button)
    expect school.released(id) == [
      "Natural Turn",
      "Right Closed Change",
      "Left Closed Change",
      "Hesitation Change",
      "Whisk",
      "Chassé from Promenade",
    ]
    expect school.drafted(id) == school.released(id)
    tab.visit("/builder/{id}")
    expect tab.is_visible("Waltz · 6 figures · 24 beats · 8 bars")
    expect tab.texts(css("hgroup .status")) == ["Released"]
  })
}

test "otherwise they wait behind a button" {
  play(() => {
    (school, _) = first_steps_without("Reverse Turn")
    tab = school.tess.open_tab("/repairs")
    tab.click(css("{first_steps_form} button", text: "Show all 5"))
    own = offers(tab, first_steps_form)
    expect own.size == 5 and own[0] == "Left Closed Change, then Reverse Corté"
    expect own[4] == "Double Reverse Spin, then Double Reverse Spin"

    tab.click(css("{first_steps_form} button", text: "Change a neighbor too"))
    found = offers(tab, first_steps_form)
    expect found.size == 14 and found[..5] == own
    expect not found.any(it => it.starts_with("2–3 Right Closed Change, then"))
  })
}

test "a pick settles each withdrawn figure in its stretch, and clears one that it overlaps" {
  play(() => {
    (school, id) = first_steps_without(spin)
    school.withdraw("Chassé from Promenade")
    tab = school.tess.open_tab("/repairs")
    (settled, checked) =
      (css("{first_steps_form} .settled"), css("{first_steps_form} :checked + * .passage-name"))
    pick(tab, 4, "4–6 {name_of(natural)}")
    expect tab.texts(settled) == List.filled(2, "Settled. Figures 4–6 become {name_of(natural)}.")
    expect not tab.is_disabled(repair_button)

    pick(tab, 4, "3–4 {name_of(hesitation)}")
    expect tab.texts(settled) == ["Settled. Figures 3–4 become {name_of(hesitation)}."]
    expect tab.texts(checked) == [name_of(hesitation)] and tab.is_disabled(repair_button)

    pick(tab, 6, "5–6 Reverse Turn")
    expect tab.texts(css("{first_steps_form} :checked + * .mark")) == ["Ends differently"]
    tab.click(repair_button)
    expect school.released(id) == [
      "Natural Turn",
      "Right Closed Change",
      "Left Closed Change",
      "Hesitation Change",
      "Reverse Turn",
    ]
    tab.visit("/routines/{id}")
    expect tab.is_visible("Waltz · 5 figures · 24 beats · 8 bars")
  })
}

test "a wider pick stops counting if one of its figures is withdrawn" {
  play(() => {
    (school, _) = first_steps_without(spin)
    tab = school.tess.open_tab("/repairs")
    pick(tab, 4, "3–4 {name_of(hesitation)}")
    school.withdraw("Left Closed Change")
    expect becomes_true(15s, () => tab.is_disabled(repair_button))
    expect tab.count(css(".settled")) == 0
  })
}
