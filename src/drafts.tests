import tasks
import server/scenarios
import ../share/plans { Entry }
import ../share/sketches { left, sketch }
import ./main { play }
import ./people { invited }
import ./school { open_school }
import ./syllabus

with scenarios

test "only its teacher and a head teacher can open or change a draft" {
  play(() => {
    school = open_school()
    id = school.draft("First Waltz", ["Whisk"])
    seen = school.head.send(Server.drafts.open(id))
    expect seen.teacher == "tess"

    for (caller, status) in [(invited("tom", :teacher).0, 404), (copy school.sam, 403)] {
      heading = Edit.of(seen.plan.heading, Heading { title: "Mine" })
      replies = [
        caller.post_call(Server.drafts.open(id)),
        caller.post_call(Server.drafts.arrange(id, :remove(0))),
        caller.post_call(Server.drafts.set_heading(id, heading)),
        caller.post_call(Server.drafts.set_cue(id, 0, Edit.of("", "Smile"))),
        caller.post_call(Server.drafts.delete(Seen.of(seen))),
      ]
      expect replies.all(it => it.status() == status)
    }

    school.head.send(Server.drafts.arrange(id, :remove(0)))
    expect school.drafted(id).is_empty()
  })
}

test "a teacher who is made a student can't open their drafts or start another" {
  play(() => {
    (school, (tom, tom_id)) = (open_school(), invited("tom", :teacher))
    starting = Server.drafts.start(:waltz, Heading { title: "Tom's" })
    id = tom.send(starting)
    school.head.send(Server.people.set_role(tom_id, :student))
    expect tom.send(Server.drafts.open(id)) fails e and e.kind is :forbidden
    expect tom.send(starting) fails e and e.message == "Only a teacher can work on routines."
  })
}

test "a draft only takes figures from its own dance's syllabus" {
  play(() => {
    school = open_school()
    id = school.draft("First Waltz", [])
    walks = school.head.send(Server.syllabus.add(:tango, sketch("Walks", left, left).details()))
    adding =
      Server.drafts.arrange(id, :insert([Entry { id: 1, figure_id: each(walks, "nothing") }], none))
    expect school.tess.send(adding) fails e
      and e.message == "That figure isn't on the Waltz syllabus."
  })
}

test "changes that two people make at once are both kept" {
  play(() => {
    simulate(only: [], () => {
      school = open_school()
      id = school.draft("First Waltz", ["Left Change", "Whisk", "Chassé"])
      turn = Entry { id: 9, figure_id: school.figure("Natural Turn").id }
      changes: List<Change> = [:remove(0), :insert([turn], 2)]
      editors = [copy school.tess, copy school.head]
      _ = tasks.map_index(2, i => editors[i].post_call(Server.drafts.arrange(id, changes[i])))
      expect school.drafted(id) == ["Whisk", "Natural Turn", "Chassé"]
    })
  })
}

test "a routine isn't deleted from a screen that's out of date" {
  play(() => {
    school = open_school()
    id = school.draft("First Waltz", ["Whisk", "Chassé"])
    earlier = school.seen(id)
    school.head.send(Server.drafts.arrange(id, :remove(0)))
    expect school.tess.send(Server.drafts.delete(earlier)) fails e and e.code == "changed_elsewhere"
    school.tess.send(Server.drafts.delete(school.seen(id)))
    expect school.seen(id) fails e and e.kind is :not_found
  })
}
