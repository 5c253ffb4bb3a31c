import calls { Edit }
import tasks
import test_tabs { css }
import server/scenarios { becomes_true, wait }
import ../share/figures { Level }
import ../share/plans { Entry }
import ../share/sketches { left, promenade, right, sketch }
import ./drafts
import ./main { play }
import ./people { invited }
import ./repair_steps { changes, choosing, damaged, padded, repair, repairing }
import ./school { open_school }
import ./syllabus

with scenarios

test "a repair reaches the students and the draft, and releases no other edits" {
  play(() => {
    school = open_school()
    id = damaged(school)
    school.tess.send(Server.drafts.arrange(id, :remove(0)))
    repair(school.tess, id, [choosing(school, 2, 2, changes)])
    expect school.released(id) == ["Chassé", "Right Change", "Left Change", "Right Change"]
    expect school.drafted(id) == ["Right Change", "Left Change", "Right Change"]
  })
}

test "a repair is left out of a draft whose joins it would break" {
  play(() => {
    school = open_school()
    id = damaged(school, names: ["Natural Turn"])
    added = Entry { id: 9, figure_id: school.figure("Right Change").id }
    school.tess.send(Server.drafts.arrange(id, :insert([added], none)))
    repair(school.tess, id, [choosing(school, 1, 1, ["Right Change", "Whisk"])])
    expect school.released(id) == ["Right Change", "Whisk"]
    expect school.drafted(id) == ["Natural Turn", "Right Change"]
  })
}

test "the longest routine can be repaired, even if its draft has no room left" {
  play(() => {
    school = open_school()
    ids = changes.map(name => school.figure(name).id)
    id = school.draft("Marathon", ["Natural Turn"])
    rest =
      List.filled_by(99, i => Entry { id: i + 1, figure_id: ids[i % 2], cue: "💃".repeat(120) })
    school.tess.send(Server.drafts.arrange(id, :insert(rest[..98], none)))
    school.release(id)
    school.tess.send(Server.drafts.arrange(id, :insert(rest[98..], none)))
    school.withdraw("Natural Turn")
    repair(school.tess, id, [choosing(school, 1, 1, changes)])
    expect school.released(id).size == 100 and school.drafted(id)[0] == "Natural Turn"
  })
}

test "withdrawn figures side by side have to be repaired together" {
  play(() => {
    school = open_school()
    id = damaged(school, names: ["Natural Turn", "Natural Turn"])
    expect repair(school.tess, id, [choosing(school, 2, 2, changes)]) fails e
      and e.message.contains("Natural Turn has been withdrawn")
    repair(school.tess, id, [choosing(school, 2, 2, changes), choosing(school, 1, 1, changes)])
    expect school.released(id) == ["Right Change", "Left Change", "Right Change", "Left Change"]
  })
}

test "two repairs keep the routine's beats, its level and its cues" {
  play(() => {
    school = open_school()
    id = school.draft("Medal", ["Whisk", "Weave", "Natural Turn", "Right Change"], level: :gold)
    for i in 0..4 {
      _ = school.tess.send(Server.drafts.set_cue(id, i, Edit.of("", "Cue {i}")))
    }

    school.release(id)
    hover = sketch("Hover", promenade, right, beats: 6, level: :silver)
    _ = school.head.send(Server.syllabus.add(:waltz, hover.details()))
    school.withdraw("Weave")
    school.withdraw("Natural Turn")

    repair(school.tess, id, [choosing(school, 3, 3, changes), choosing(school, 2, 2, ["Hover"])])
    expect school.released(id) == ["Whisk", "Hover", "Right Change", "Left Change", "Right Change"]
    plan = school.sam.send(Server.routines.open(id)).plan
    expect plan.entries.map(it => it.cue) == ["Cue 0", "Cue 1", "Cue 2", "", "Cue 3"]
    expect school.sam.send(Server.routines.list()).map(it => (it.beats, it.level))
      == [(18, Level.gold)]
    expect school.seen(id).value.plan == plan
  })
}

test "a pair is refused if it would take a release past 100 figures" {
  play(() => {
    (school, turns) = (open_school(), each(1, 2))

    // There's room for a pair in place of all of the turns but one.
    id = padded(school, 101 - turns, List.filled(turns, "Natural Turn"), :after)
    school.release(id)
    school.withdraw("Natural Turn")
    choices = List.filled_by(turns, i => choosing(school, i + 1, i + 1, changes))
    expect repair(school.tess, id, choices) fails e
      and e.message == "A routine can have up to 100 figures."
  })
}

test "a head teacher isn't promised a repair that there's no room for" {
  play(() => {
    (school, turns) = (open_school(), each(1, 2))
    id = padded(school, 101 - turns, List.filled(turns, "Natural Turn"), :after)
    school.release(id)
    asking = Server.repairs.impact(school.figure("Natural Turn").id)
    expect school.head.send(asking) == Impact { stuck: ["Long Waltz"] }

    // Either a shorter routine or a single figure that fits is enough.
    if each(true, false) {
      school.tess.send(Server.drafts.arrange(id, :remove(school.released(id).size - 1)))
      school.release(id)
    } else {
      spin_turn = sketch("Spin Turn", right, right, beats: 6)
      _ = school.head.send(Server.syllabus.add(:waltz, spin_turn.details()))
    }

    expect school.head.send(asking) == Impact { alone: ["Long Waltz"] }
  })
}

test "a head teacher isn't promised a repair that an earlier withdrawal rules out" {
  play(() => {
    school = open_school()
    school.release(school.draft("Waiting", ["Whisk", "Weave", "Natural Turn"], level: :silver))
    asking = Server.repairs.impact(school.figure("Natural Turn").id)
    expect school.head.send(asking) == Impact { alone: ["Waiting"] }

    // No other figure is Silver, and a release's figures are all repaired in one go.
    school.withdraw("Weave")
    expect school.head.send(asking) == Impact { stuck: ["Waiting"] }
  })
}

test "the server takes no repair that it wouldn't suggest, even one that joins up" {
  play(() => {
    school = open_school()
    id = damaged(school, names: ["Chassé", "Natural Turn"])
    for call in [
      repairing(school.tess, id, [choosing(school, 2, 2, [])]),
      repairing(school.tess, id, [choosing(school, 2, 2, ["Right Change"])]),
      repairing(school.tess, id, [choosing(school, 1, 1, ["Chassé"])]),
      repairing(school.tess, id, [
        choosing(school, 2, 2, changes),
        choosing(school, 2, 2, changes),
      ]),
    ] {
      expect school.tess.send(call) fails e and e.message.starts_with("That repair doesn't fit.")
    }
  })
}

test "a repair is refused if one of its own figures has been withdrawn meanwhile" {
  play(() => {
    school = open_school()
    call = repairing(school.tess, damaged(school), [choosing(school, 2, 2, changes)])
    school.withdraw("Left Change")
    expect school.tess.send(call) fails e and e.message.starts_with("That repair doesn't fit.")
  })
}

test "neither another teacher nor a student can repair a routine" {
  play(() => {
    school = open_school()
    call = repairing(school.tess, damaged(school), [choosing(school, 2, 2, changes)])
    expect invited("tom", :teacher).0.send(call) fails e and e.kind is :not_found
    expect school.sam.send(call) fails e and e.kind is :forbidden
  })
}

test "if its teacher and the head repair a routine at once, just one of them does" {
  play(() => {
    simulate(only: [], () => {
      school = open_school()
      id = damaged(school)
      call = repairing(school.tess, id, [choosing(school, 2, 2, changes)])
      callers = [copy school.tess, copy school.head]
      replies = tasks.map_index(2, i => callers[i].post_call(call))
      expect replies.count(it => it.contains("changed_elsewhere")) == 1
      expect school.released(id) == ["Chassé", "Right Change", "Left Change", "Right Change"]
    })
  })
}

// ## Through the page

test "a pair isn't offered in a full routine, and the page says why" with test_tabs {
  play(() => {
    school = open_school()
    school.release(padded(school, 100, ["Natural Turn"], :after))
    school.withdraw("Natural Turn")
    tab = school.tess.open_tab("/repairs")
    expect tab.texts(css(".passage-name")) == []
    expect tab.has_text(css(".loss"), "would take this routine past 100 figures")
  })
}

test "the builder offers just the links and repairs that there's room for" with test_tabs {
  set_time_limit(2m)
  play(() => {
    (school, size) = (open_school(), each(98, 99, 100))
    id = padded(school, size, ["Natural Turn", "Right Change", "Whisk", "Right Change"], :before)
    for figure in [sketch("Spin Turn", right, right, beats: 6), sketch("Lock", right, right)] {
      _ = school.head.send(Server.syllabus.add(:waltz, figure.details()))
    }

    school.withdraw("Natural Turn")

    // Each offer, with how much longer it makes the routine.
    offers: [(Str, Int)] = [
      ("Spin Turn", 0),
      ("Right Change, then Left Change", 1),
      ("Lock, then Lock", 1),
      ("Chassé", 1),
      ("Chassé, then Lock", 2),
      ("Chassé, then Spin Turn", 2),
    ]
    expect school.tess.open_tab("/builder/{id}").texts(css(".passage-name"))
      == offers.filter(it => size + it.1 <= 100).map(it => Text(it.0))
  })
}

test "the repairs of one release share its room" with test_tabs {
  set_time_limit(2m)
  play(() => {
    (school, size) = (open_school(), each(98, 99, 100))
    id = padded(school, size, ["Natural Turn", "Natural Turn", "Right Change"], :before)
    spin_turn = sketch("Spin Turn", right, right, beats: 6)
    _ = school.head.send(Server.syllabus.add(:waltz, spin_turn.details()))
    school.release(id)
    school.withdraw("Natural Turn")

    // The teacher picks the last offer each time, which is the pair if it's there.
    tab = school.tess.open_tab("/repairs")
    tab.click(css(".row + .loss .passage:last-of-type input"))
    tab.click(css(".loss + .loss .passage:last-of-type input"))
    expect tab.count(css(".passage input:checked")) == 2
    tab.click("Repair and release")
    expect tab.is_visible("Nothing needs repair.") and school.released(id).size == 100
  })
}

test "a pair is offered in a full routine for as long as another repair could make room"
    with test_tabs {
  set_time_limit(2m)
  play(() => {
    school = open_school()
    id = padded(
      school,
      100,
      ["Natural Turn", "Right Change", "Whisk", "Chassé", "Right Change"],
      :before,
    )
    for figure in [sketch("Hover", promenade, right), sketch("Telemark", left, right, beats: 6)] {
      _ = school.head.send(Server.syllabus.add(:waltz, figure.details()))
    }

    school.release(id)
    school.withdraw("Natural Turn")
    school.withdraw("Chassé")
    tab = school.tess.open_tab("/repairs")
    (turn, chasse) =
      ("[aria-label='Replace 96. Natural Turn']", "[aria-label='Replace 99. Chassé']")
    pair = css("{turn} .passage-name", text: "Right Change, then Left Change")

    // Picking the Hover would leave no room for the pair, and the pair leaves none for the Hover.
    expect tab.is_visible(pair)
    if each(true, false) {
      tab.click(css("{chasse} .passage-name", text: "Hover"))
      expect not tab.is_visible(pair)
      return
    }

    tab.click(pair)
    expect tab.texts(css("{chasse} .passage-name")) == ["Telemark"]
    tab.click(css("{chasse} input"))
    tab.click("Repair and release")
    expect school.released(id).size == 100 and school.drafted(id) == school.released(id)
  })
}
