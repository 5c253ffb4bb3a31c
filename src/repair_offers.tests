// Which repairs a teacher is offered, and picking them.
import calls { Seen }
import test_tabs { css }
import server/scenarios { becomes_true, wait }
import ./account { signed_in }
import ./main { play }
import ./repair_steps {
  damaged, first_steps_form, first_steps_without, hesitation, name_of, natural, offers, pick,
  repair_button, spin,
}
import ./sample
import ./school { open_sample_school, open_school }
import ./syllabus

with scenarios, test_tabs

// ## On the Repairs screen

test "a teacher sees a flag appear, and picks a repair, which is made once" {
  play(() => {
    school = open_school()
    tab = school.tess.open_tab("/repairs")
    expect tab.is_visible("Nothing needs repair.") and tab.count(css(".tally")) == 0
    _ = school.draft("Sketch", ["Natural Turn"])
    id = damaged(school)
    expect becomes_true(15s, () => tab.texts(css(".tally")) == ["2"])
    expect tab.texts(css(".context")) == ["Chassé → 2. Natural Turn → Right Change"]
    expect tab.texts(css(".passage-name")) == ["Right Change, then Left Change"]
    expect tab.texts(css(".passage-beats")) == ["3 + 3 beats"]
    expect tab.texts(css(".list a")) == ["Sketch"]

    expect tab.is_disabled("Repair and release")
    tab.click(css(".passage input"))
    tab.set_network(each(:ok, :lost_reply(1)))
    tab.click("Repair and release")
    expect becomes_true(15s, () => tab.is_visible("Repaired. Students can see the new version."))
    wait(30s)
    expect school.released(id) == ["Chassé", "Right Change", "Left Change", "Right Change"]
    expect tab.texts(css(".tally")) == ["1"]
    tab.visit("/builder/{id}")
    expect tab.texts(css("hgroup .status")) == ["Released"]
  })
}

test "a sample routine that loses two figures is repaired, and keeps its length" {
  play(() => {
    head = signed_in("head")
    head.send(Server.sample.load())
    for figure in head.send(Server.syllabus.list()) {
      if figure.name is "Hesitation Change" | "Weave from Promenade" {
        head.send(Server.syllabus.withdraw(Seen.of(figure), ""))
      }
    }

    tab = head.open_tab("/")
    expect tab.count(css(".lost")) == 2
      and tab.count(css(".lost:is(:nth-child(3), :nth-child(9))")) == 2
    tab.visit("/repairs")
    expect tab.texts(css(".loss > small")) == ["Bronze, 6 beats.", "Silver, 6 beats."]
    tab.click(css(".passage-name", text: "Wing, then Outside Change"))
    expect tab.is_disabled("Repair and release")
    tab.click(css(".passage-name", text: "Reverse Corté, then Double Reverse Spin"))
    tab.click("Repair and release")

    tab.click("Routines")
    tab.click("Silver Medal Waltz")
    expect tab.is_visible("Waltz · 14 figures · 48 beats · 16 bars")
    names = tab.texts(css(".figure-name"))
    expect names[2..4] == ["Reverse Corté", "Double Reverse Spin"]
    expect names[9..11] == ["Wing", "Outside Change"]
    expect tab.texts(css(".timing"))[1..4] == ["Step on 1& 2 3", "Step on 1 2 3", "Step on 1 2& 3"]
  })
}

test "with no repair of the figure alone, the wider ones show at once" {
  play(() => {
    (school, id) = first_steps_without(spin)
    tab = school.tess.open_tab("/repairs")
    expect offers(tab, "[aria-label='Silver Medal Waltz']").map(it => Text(it.cut(' ').0))
      == List.filled(6, Text("3–4"))
    found = offers(tab, first_steps_form)
    expect found.size == 15 and found[0] == "3–4 {name_of(hesitation)}"
    expect ["3–4", "2–4", "4–6"].map(span => found.count(it => it.starts_with(span))) == [2, 3, 10]
    expect tab.texts(css("{first_steps_form} .mark")) == List.filled(4, Text("Ends differently"))
    expect tab.count(css("{first_steps_form} .passage:nth-child(n + 12) .mark")) == 4
    expect tab.texts(css("{first_steps_form} .taken-out"))[0]
      == "In place of 3–4: Reverse Turn, Double Reverse Spin"

    pick(tab, 4, "3–4 {name_of(hesitation)}")
    tab.click(repair_button)
    expect school.released(id) == [
      "Natural Turn",
      "Right Closed Change",
      "Left Closed Change",
      "Hesitation Change",
      "Whisk",
      "Chassé from Promenade",
    ]
    expect school.drafted(id) == school.released(id)
    tab.visit("/builder/{id}")
    expect tab.is_visible("Waltz · 6 figures · 24 beats · 8 bars")
    expect tab.texts(css("hgroup .status")) == ["Released"]
  })
}

test "otherwise they wait behind a button" {
  play(() => {
    (school, _) = first_steps_without("Reverse Turn")
    tab = school.tess.open_tab("/repairs")
    tab.click(css("{first_steps_form} button", text: "Show all 5"))
    own = offers(tab, first_steps_form)
    expect own.size == 5 and own[0] == "Left Closed Change, then Reverse Corté"
    expect own[4] == "Double Reverse Spin, then Double Reverse Spin"

    tab.click(css("{first_steps_form} button", text: "Change a neighbor too"))
    found = offers(tab, first_steps_form)
    expect found.size == 14 and found[..5] == own
    expect not found.any(it => it.starts_with("2–3 Right Closed Change, then"))
  })
}

test "a pick settles each withdrawn figure in its stretch, and clears one that it overlaps" {
  play(() => {
    (school, id) = first_steps_without(spin)
    school.withdraw("Chassé from Promenade")
    tab = school.tess.open_tab("/repairs")
    (settled, checked) =
      (css("{first_steps_form} .settled"), css("{first_steps_form} :checked + * .passage-name"))
    pick(tab, 4, "4–6 {name_of(natural)}")
    expect tab.texts(settled) == List.filled(2, "Settled. Figures 4–6 become {name_of(natural)}.")
    expect not tab.is_disabled(repair_button)

    pick(tab, 4, "3–4 {name_of(hesitation)}")
    expect tab.texts(settled) == ["Settled. Figures 3–4 become {name_of(hesitation)}."]
    expect tab.texts(checked) == [name_of(hesitation)] and tab.is_disabled(repair_button)

    pick(tab, 6, "5–6 Reverse Turn")
    expect tab.texts(css("{first_steps_form} :checked + * .mark")) == ["Ends differently"]
    tab.click(repair_button)
    expect school.released(id) == [
      "Natural Turn",
      "Right Closed Change",
      "Left Closed Change",
      "Hesitation Change",
      "Reverse Turn",
    ]
    tab.visit("/routines/{id}")
    expect tab.is_visible("Waltz · 5 figures · 24 beats · 8 bars")
  })
}

test "a pick is dropped if its figure is withdrawn, and the page says that nothing fits" {
  play(() => {
    school = open_school()
    _ = damaged(school)
    tab = school.tess.open_tab("/repairs")
    tab.click(css(".passage input"))
    school.withdraw("Left Change")
    expect becomes_true(15s, () => tab.is_disabled("Repair and release"))
    expect tab.has_text(css(".loss"), "No Bronze figure or pair joins up here in 6 beats")
  })
}

test "a wider pick stops counting if one of its figures is withdrawn" {
  play(() => {
    (school, _) = first_steps_without(spin)
    tab = school.tess.open_tab("/repairs")
    pick(tab, 4, "3–4 {name_of(hesitation)}")
    school.withdraw("Left Closed Change")
    expect becomes_true(15s, () => tab.is_disabled(repair_button))
    expect tab.count(css(".settled")) == 0
  })
}

// ## In the builder

test "the builder offers wider repairs at once if there's no other, and changes just the draft" {
  play(() => {
    school = open_sample_school()
    id = school.routine("Silver Medal Waltz")
    school.withdraw("Wing")
    tab = school.tess.open_tab("/builder/{id}")
    expect tab.texts(css("hgroup .status, #readiness"))
      == ["Needs repair", "1 thing to fix before this can be released again."]
    expect tab.texts(css(".passage-name")) == [
      "Weave from Promenade, then Reverse Corté",
      "Weave from Promenade, then Right Closed Change",
    ]
    expect tab.texts(css(".taken-out"))
      == List.filled(2, Text("In place of 6–7: Wing, Reverse Turn"))
    expect not tab.is_visible("Change a neighbor too")

    tab.click(css(".passage:first-child"))
    expect tab.is_visible("Waltz · 12 figures · 48 beats · 16 bars")
    expect school.drafted(id)[4..8]
      == ["Open Telemark", "Weave from Promenade", "Reverse Corté", "Whisk"]
    expect school.released(id)[5] == "Wing"
  })
}

test "the builder's wider repairs wait behind a button if the figure alone has some" {
  play(() => {
    school = open_sample_school()
    school.withdraw("Reverse Turn")
    tab = school.tess.open_tab("/builder/{school.routine("First Steps Waltz")}")
    expect tab.count(css(".taken-out")) == 0
    tab.click("Change a neighbor too")
    expect tab.count(css(".taken-out")) == 9 and not tab.is_visible("Change a neighbor too")
  })
}

test "a long list of repairs is cut short until the teacher asks for it all" {
  play(() => {
    tab = signed_in("head").open_tab("/syllabus")
    for label in [
      "Load the sample syllabus",
      "Reverse Turn",
      "Withdraw",
      "Withdraw it",
      "Builder",
      "First Steps Waltz",
    ] {
      tab.click(label)
    }

    expect tab.count(css(".passage")) == 4
    tab.click("Show all 5")
    expect tab.count(css(".passage")) == 5
  })
}
