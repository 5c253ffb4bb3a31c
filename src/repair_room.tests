// How the limit of 100 figures bears on repairs.
import test_tabs { css }
import server/scenarios
import ../share/plans { Entry }
import ../share/sketches { left, promenade, right, sketch }
import ./drafts
import ./main { play }
import ./repair_steps { two_changes, choosing, padded, repair }
import ./school { open_school }
import ./syllabus

with scenarios, test_tabs

// ## What the server accepts

test "a pair is refused if it would take a release past 100 figures" {
  play(() => {
    (school, turns) = (open_school(), each(1, 2))

    // There's room for a pair in place of all of the turns but one.
    id = padded(school, 101 - turns, List.filled(turns, "Natural Turn"), :after)
    school.release(id)
    school.withdraw("Natural Turn")
    choices = List.filled_by(turns, i => choosing(school, i + 1, i + 1, two_changes))
    expect repair(school.tess, id, choices) fails e
      and e.message == "A routine can have up to 100 figures."
  })
}

test "the longest routine can be repaired, even if its draft has no room left" {
  play(() => {
    school = open_school()
    ids = two_changes.map(name => school.figure(name).id)
    id = school.draft("Marathon", ["Natural Turn"])
    rest =
      List.filled_by(99, i => Entry { id: i + 1, figure_id: ids[i % 2], cue: "💃".repeat(120) })
    school.tess.send(Server.drafts.arrange(id, :insert(rest[..98], none)))
    school.release(id)
    school.tess.send(Server.drafts.arrange(id, :insert(rest[98..], none)))
    school.withdraw("Natural Turn")
    repair(school.tess, id, [choosing(school, 1, 1, two_changes)])
    expect school.released(id).size == 100 and school.drafted(id)[0] == "Natural Turn"
  })
}

test "the limit of 100 goes by the finished routine, in the draft too" {
  play(() => {
    school = open_school()
    long = sketch("Long Turn", right, right, beats: 12)
    _ = school.head.send(Server.syllabus.add(:waltz, long.details()))
    id = padded(school, 100, List.filled(3, "Natural Turn"), :after)
    school.release(id)
    school.withdraw("Natural Turn")

    // The first makes it longer, before the second makes it shorter.
    choices = [choosing(school, 1, 1, two_changes), choosing(school, 2, 3, ["Long Turn"])]
    repair(school.tess, id, choices)
    draft = school.seen(id).value
    expect draft.plan.entries.size == 100 and draft.released == draft.plan
  })
}

// ## What's offered

test "a pair isn't offered in a full routine, and the page says why" {
  play(() => {
    school = open_school()
    school.release(padded(school, 100, ["Natural Turn"], :after))
    school.withdraw("Natural Turn")
    tab = school.tess.open_tab("/repairs")
    expect tab.texts(css(".passage-name")) == []
    expect tab.has_text(css(".loss"), "would take this routine past 100 figures")
  })
}

test "the builder offers just the links and repairs that there's room for" {
  set_time_limit(2m)
  play(() => {
    (school, size) = (open_school(), each(98, 99, 100))
    id = padded(school, size, ["Natural Turn", "Right Change", "Whisk", "Right Change"], :before)
    for figure in [sketch("Spin Turn", right, right, beats: 6), sketch("Lock", right, right)] {
      _ = school.head.send(Server.syllabus.add(:waltz, figure.details()))
    }

    school.withdraw("Natural Turn")

    // Each offer, with how much longer it makes the routine.
    offers: [(Str, Int)] = [
      ("Spin Turn", 0),
      ("Right Change, then Left Change", 1),
      ("Lock, then Lock", 1),
      ("Chassé", 1),
      ("Chassé, then Lock", 2),
      ("Chassé, then Spin Turn", 2),
    ]
    expect school.tess.open_tab("/builder/{id}").texts(css(".passage-name"))
      == offers.filter(it => size + it.1 <= 100).map(it => Text(it.0))
  })
}

test "the repairs of one release share its room" {
  set_time_limit(2m)
  play(() => {
    (school, size) = (open_school(), each(98, 99, 100))
    id = padded(school, size, ["Natural Turn", "Natural Turn", "Right Change"], :before)
    spin_turn = sketch("Spin Turn", right, right, beats: 6)
    _ = school.head.send(Server.syllabus.add(:waltz, spin_turn.details()))
    school.release(id)
    school.withdraw("Natural Turn")

    // The teacher picks the last offer each time, which is the pair if it's there.
    tab = school.tess.open_tab("/repairs")
    tab.click(css(".row + .loss .passage:last-of-type input"))
    tab.click(css(".loss + .loss .passage:last-of-type input"))
    expect tab.count(css(".passage input:checked")) == 2
    tab.click("Repair and release")
    expect tab.is_visible("Nothing needs repair.") and school.released(id).size == 100
  })
}

test "a pair is offered in a full routine for as long as another repair could make room" {
  set_time_limit(2m)
  play(() => {
    school = open_school()
    id = padded(
      school,
      100,
      ["Natural Turn", "Right Change", "Whisk", "Chassé", "Right Change"],
      :before,
    )
    for figure in [sketch("Hover", promenade, right), sketch("Telemark", left, right, beats: 6)] {
      _ = school.head.send(Server.syllabus.add(:waltz, figure.details()))
    }

    school.release(id)
    school.withdraw("Natural Turn")
    school.withdraw("Chassé")
    tab = school.tess.open_tab("/repairs")
    (turn, chasse) =
      ("[aria-label='Replace 96. Natural Turn']", "[aria-label='Replace 99. Chassé']")
    pair = css("{turn} .passage-name", text: "Right Change, then Left Change")

    // Picking the Hover would leave no room for the pair, and the pair leaves none for the Hover.
    expect tab.is_visible(pair)
    if each(true, false) {
      tab.click(css("{chasse} .passage-name", text: "Hover"))
      expect not tab.is_visible(pair)
      return
    }

    tab.click(pair)
    expect tab.texts(css("{chasse} .passage-name")) == ["Telemark"]
    tab.click(css("{chasse} input"))
    tab.click("Repair and release")
    expect school.released(id).size == 100 and school.drafted(id) == school.released(id)
  })
}
