// The server's side of going back to the previous release.
import calls { Edit, Seen }
import tasks
import server/scenarios { kill, start, wait }
import ../share/changes { Change }
import ../share/figures { Details, Pattern }
import ../share/plans { Entry }
import ../share/sketches { right }
import ./drafts
import ./main { play }
import ./releases { PreviousRelease }
import ./repair_steps { choosing, repair }
import ./repairs
import ./routines
import ./school { School, first_steps, go_back, going_back }
import ./syllabus

with scenarios

test "a routine that has had just one version refuses to go back" {
  play(() => {
    (school, id) = first_steps()
    if each(false, true) { school.release(id) }
    shown = school.sam.send(Server.routines.open(id))
    made_up = PreviousRelease {
      id,
      plan: shown.plan,
      danced: shown.danced,
      released_at: shown.released_at,
      current_since: shown.released_at,
    }

    expect school.tess.send(Server.releases.go_back(Seen.of(made_up))) fails e
      and e.message.contains("has no previous release")
    expect school.sam.send(Server.routines.open(id)) == shown
  })
}

test "only the last different version is kept, even over a restart" {
  play(() => {
    (school, id) = first_steps()
    for _ in 0..2 { school.lengthen(id) }
    school.release(id)
    kill()
    start([])
    expect school.length(id) == (8, 36)
    for expected in [(7, 30), (8, 36), (7, 30)] {
      go_back(school.tess, id)
      expect school.length(id) == expected
    }
  })
}

test "a figure that's removed and added anew doesn't make a different version" {
  play(() => {
    (school, id) = first_steps()
    school.lengthen(id)
    _ = school.tess.send(Server.drafts.remove_entry(id, school.seen(id).value.plan.entries[6].id))
    school.lengthen(id)
    go_back(school.tess, id)
    expect school.length(id) == (6, 24)
  })
}

test "going back leaves the draft as it is, and shows students none of its edits" {
  play(() => {
    (school, id) = first_steps()
    school.lengthen(id)
    school.write_cue(id, 0, "Not yet")
    draft = copy school.seen(id).value.plan
    for size in [6, 7] {
      go_back(school.tess, id)
      expect school.released(id).size == size
      expect school.cues(id) == ([], ["1. Natural Turn: Not yet"])
      expect school.seen(id).value.plan == draft and draft.entries.size == 7
      listed = school.tess.send(Server.drafts.list())
      expect listed.first_where(it => it.summary.id == id)?.status == :changed
    }
  })
}

test "a version is dated when it's gone back to, and keeps its date while it's the previous one" {
  play(() => {
    (school, id) = first_steps()
    first_date = school.sam.send(Server.routines.open(id)).released_at
    wait(1h)
    school.lengthen(id)
    second_date = school.sam.send(Server.routines.open(id)).released_at
    expect school.tess.send(Server.releases.previous(id)).released_at == first_date
    wait(1h)
    go_back(school.tess, id)
    expect 1h <= school.sam.send(Server.routines.open(id)).released_at - second_date < 61m
    expect school.tess.send(Server.releases.previous(id)).released_at == second_date
  })
}

test "going back is refused after any release since the teacher was asked, but not an edit" {
  play(() => {
    (school, id) = first_steps()
    school.lengthen(id)
    answer = going_back(school.tess, id)
    match each(0..3) {
      0 => school.lengthen(id)
      1 => school.release(id)
      else => for _ in 0..2 { go_back(school.tess, id) }
    }

    before = (school.seen(id).value, school.tess.send(Server.releases.previous(id)))
    expect school.tess.send(answer) fails e and e.message.contains("has been released again")
    expect (school.seen(id).value, school.tess.send(Server.releases.previous(id))) == before

    fresh_answer = going_back(school.tess, id)
    school.append(id, ["Natural Turn"])
    school.tess.send(fresh_answer)
    expect school.seen(id).value.released == before.1.plan
  })
}

test "taking a routine back forgets its previous release" {
  play(() => {
    (school, id) = first_steps()
    school.lengthen(id)
    answer = going_back(school.tess, id)
    school.tess.send(Server.releases.take_back(school.seen(id)))
    expect school.tess.send(answer) fails e and e.message.contains("has been taken back")
    expect school.released(id) fails e and e.kind is :not_found

    school.release(id)
    expect school.tess.send(answer) fails e and e.message.contains("has no previous release")
    expect school.length(id) == (7, 30)
  })
}

test "nobody releases a plan by passing it off as the previous one" {
  play(() => {
    (school, id) = first_steps()
    school.lengthen(id)
    var made_up = school.tess.send(Server.releases.previous(id))
    made_up.plan.entries[0].cue = "Never released"
    expect school.tess.send(Server.releases.go_back(Seen.of(made_up))) fails e
      and e.code == "changed_elsewhere"
    expect school.length(id) == (7, 30)
  })
}

test "a repair can only be undone once its figure is reinstated" {
  play(() => {
    (school, id) = first_steps()
    school.withdraw("Whisk")
    repair(school.tess, id, [choosing(school, 5, 5, ["Back Whisk"])])
    expect go_back(school.tess, id) fails e
      and e.message == "This version can't be released. Whisk has been withdrawn from the syllabus."
    expect school.released(id)[4] == "Back Whisk"

    school.head.send(Server.syllabus.reinstate(Seen.of(school.figure("Whisk"))))
    go_back(school.tess, id)
    expect school.released(id)[4] == "Whisk" and school.drafted(id)[4] == "Back Whisk"
  })
}

// First Steps Waltz has had a Back Whisk in place of its last two figures, and now has neither.
fn after_a_back_whisk() -> (School, Text) {
  (school, id) = first_steps()
  for entry in school.seen(id).value.plan.entries[4..] {
    school.tess.send(Server.drafts.arrange(id, :remove(entry.id)))
  }

  added = Entry { id: 0, figure_id: school.figure("Back Whisk").id }
  for change in [Change.insert([added], none), :remove(0)] {
    school.tess.send(Server.drafts.arrange(id, change))
    school.release(id)
  }

  (school, id)
}

fn correct_back_whisk(school: School, correct: fn(Pattern) -> Pattern) {
  figure = school.figure("Back Whisk")
  corrected = Details { ..figure.details(), pattern: correct(figure.pattern) }
  _ = school.head.send(Server.syllabus.correct(figure.id, Edit.of(figure.details(), corrected)))
}

test "going back is refused if the syllabus no longer allows that version" {
  play(() => {
    (school, id) = after_a_back_whisk()
    early_answer = going_back(school.tess, id)
    reason = each("has been withdrawn", "needs the right foot free", "is Gold")
    match reason {
      "has been withdrawn" => school.withdraw("Back Whisk")
      "is Gold" => correct_back_whisk(school, it => Pattern { ..it, level: :gold })
      else => correct_back_whisk(school, it => Pattern { ..it, start: right })
    }

    for answer in [early_answer, going_back(school.tess, id)] {
      expect school.tess.send(answer) fails e and e.message.contains("Back Whisk {reason}")
    }

    expect school.length(id) == (4, 18) and school.tess.send(Server.repairs.count()) == 0
  })
}

test "students never get other beats than the teacher was shown" {
  play(() => {
    (school, id) = after_a_back_whisk()
    answer = going_back(school.tess, id)
    correct_back_whisk(school, it => Pattern { ..it, beats: 6 })
    expect school.tess.send(answer) fails e and e.message.contains("figures have changed")
    expect school.length(id) == (4, 18)
    go_back(school.tess, id)
    expect school.length(id) == (5, 24)
  })
}

test "if going back races with going back or with a release, just one succeeds" {
  play(() => {
    simulate(only: [], () => {
      ((school, id), is_releasing) = (first_steps(), each(true, false))
      school.lengthen(id)
      school.append(id, ["Natural Turn"])
      answer = going_back(school.tess, id)
      rival = if is_releasing { Server.releases.release(school.seen(id)) } else { copy answer }
      replies = tasks.map_index(2, i => school.tess.post_call(if i == 0 { answer } else { rival }))
      expect replies.count(it => it.status() == 200) == 1
      is_newer = is_releasing and replies[1].status() == 200
      expect school.released(id).size == if is_newer { 8 } else { 6 }
      expect school.tess.send(Server.releases.previous(id)).danced.size == 7
    })
  })
}
