import calls { Edit }
import tasks
import server/scenarios { anonymous, kill, start }
import ../share/figures { Details, Pattern }
import ../share/sketches { left }
import ./main { play }
import ./people { invited }
import ./routines
import ./school { open_school }
import ./syllabus

with scenarios

test "students see a routine once it's released, and its edits once those are" {
  play(() => {
    school = open_school()
    id = school.draft("First Waltz", ["Right Change", "Whisk", "Chassé"])
    expect school.released(id) fails e and e.kind is :not_found
    school.release(id)
    expect anonymous().send(Server.routines.open(id)) fails e and e.kind is :signed_out

    school.tess.send(Server.drafts.arrange(id, :remove(0)))
    expect school.released(id) == ["Right Change", "Whisk", "Chassé"]
    school.release(id)
    kill()
    start([])
    expect school.released(id) == ["Whisk", "Chassé"]
  })
}

test "a routine isn't released if it's empty, has a broken join or is too hard" {
  play(() => {
    school = open_school()
    expect school.release(school.draft("Empty", [])) fails e
      and e.message.starts_with("Add a figure")
    expect school.release(school.draft("Foot", ["Natural Turn", "Whisk"])) fails e
      and e.message.contains("but Whisk needs the left foot free")
    expect school.release(school.draft("Hold", ["Whisk", "Natural Turn"])) fails e
      and e.message.contains("Whisk leaves the couple in promenade")
    expect school.release(school.draft("Hard", ["Whisk", "Weave"])) fails e
      and e.message.contains("Weave is Silver")
  })
}

test "nobody releases a figure that was withdrawn while they were editing" {
  play(() => {
    school = open_school()
    id = school.draft("First Waltz", ["Whisk", "Chassé"])
    if each(false, true) { school.release(id) }
    releasing = Server.releases.release(school.seen(id))
    school.withdraw("Chassé")
    for caller in [copy school.tess, copy school.head] {
      expect caller.send(releasing) fails e
        and e.message
          == "This routine can't be released. Chassé has been withdrawn from the syllabus."
    }
  })
}

test "nobody releases a draft that has changed since they saw it" {
  play(() => {
    school = open_school()
    id = school.draft("First Waltz", ["Whisk", "Chassé"])
    releasing = Server.releases.release(school.seen(id))
    school.head.send(Server.drafts.arrange(id, :remove(1)))
    expect school.tess.send(releasing) fails e and e.code == "changed_elsewhere"
  })
}

test "a released figure can be renamed, but keeps its pattern until the routine is taken back" {
  play(() => {
    school = open_school()
    id = school.draft("First Waltz", ["Whisk", "Chassé"])
    school.release(id)
    whisk = school.figure("Whisk")
    renamed = Details { ..whisk.details(), name: "Forward Whisk" }
    _ = school.head.send(Server.syllabus.correct(whisk.id, Edit.of(whisk.details(), renamed)))
    expect school.released(id) == ["Forward Whisk", "Chassé"]

    longer = Details { ..renamed, pattern: Pattern { ..whisk.pattern, beats: 6 } }
    lengthening = Server.syllabus.correct(whisk.id, Edit.of(renamed, longer))
    expect school.head.send(lengthening) fails e
      and e.message.contains("A released routine uses this figure")
    school.tess.send(Server.releases.take_back(school.seen(id)))
    _ = school.head.send(lengthening)
    expect school.released(id) fails e and e.kind is :not_found
  })
}

test "if a release races with a correction that would break its join, just one succeeds" {
  play(() => {
    simulate(only: [], () => {
      school = open_school()
      releasing = Server.releases.release(school.seen(school.draft("Race", ["Whisk", "Chassé"])))
      whisk = school.figure("Whisk")
      corrected = Details { ..whisk.details(), pattern: Pattern { ..whisk.pattern, end: left } }
      correcting = Server.syllabus.correct(whisk.id, Edit.of(whisk.details(), corrected))
      replies = tasks.map_index(2, i => {
        if i == 0 { school.tess.post_call(releasing) } else { school.head.post_call(correcting) }
      })

      expect replies.map(it => it.status()).sorted() == [200, 400]
    })
  })
}

test "a release that races with a withdrawal is either refused or flagged" {
  play(() => {
    simulate(only: [], () => {
      school = open_school()
      releasing = Server.releases.release(school.seen(school.draft("Race", ["Whisk"])))
      withdrawing = Server.syllabus.withdraw(Seen.of(school.figure("Whisk")), "")
      replies = tasks.map_index(2, i => {
        if i == 0 { school.tess.post_call(releasing) } else { school.head.post_call(withdrawing) }
      })

      expect replies[1].status() == 200
      flags = school.sam.send(Server.routines.list()).map(it => it.uses_withdrawn)
      expect if replies[0].status() == 200 {
        flags == [true]
      } else {
        flags.is_empty() and replies[0].contains("Whisk has been withdrawn")
      }
    })
  })
}

test "neither another teacher nor a student can release a routine or take it back" {
  play(() => {
    school = open_school()
    id = school.draft("First Waltz", ["Whisk"])
    school.release(id)
    seen = school.seen(id)
    for (caller, status) in [(invited("tom", :teacher).0, 404), (copy school.sam, 403)] {
      expect caller.post_call(Server.releases.release(seen)).status() == status
      expect caller.post_call(Server.releases.take_back(seen)).status() == status
      expect caller.post_call(Server.releases.discard_changes(seen)).status() == status
    }
  })
}

test "a teacher discards their changes, and then deletes the routine with its release" {
  play(() => {
    school = open_school()
    id = school.draft("First Waltz", ["Whisk", "Chassé"])
    school.release(id)
    school.tess.send(Server.drafts.arrange(id, :remove(0)))
    school.tess.send(Server.releases.discard_changes(school.seen(id)))
    expect school.drafted(id) == ["Whisk", "Chassé"]
    school.tess.send(Server.drafts.delete(school.seen(id)))
    expect school.released(id) fails e and e.kind is :not_found
  })
}

test "a Take back that arrives late doesn't undo a newer release" {
  play(() => {
    school = open_school()
    id = school.draft("First Waltz", ["Whisk"])
    school.release(id)
    taking_back = Server.releases.take_back(school.seen(id))
    school.tess.send(taking_back)
    school.release(id)
    expect school.head.send(taking_back) fails e and e.code == "changed_elsewhere"
  })
}
