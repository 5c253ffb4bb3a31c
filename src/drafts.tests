import tasks
import test_tabs { css, open_tab }
import server/scenarios
import ../share/plans { Entry }
import ../share/sketches { left, sketch }
import ./account { sign_in_by_form, signed_in }
import ./main { play }
import ./people { invited }
import ./school { first_steps, open_sample_school, open_school }
import ./syllabus

with scenarios

test "only its teacher and a head teacher can open or change a draft" {
  play(() => {
    school = open_school()
    id = school.draft("First Waltz", ["Whisk"])
    seen = school.head.send(Server.drafts.open(id))
    expect seen.teacher == "tess"

    for (caller, status) in [(invited("tom", :teacher).0, 404), (copy school.sam, 403)] {
      heading = Edit.of(seen.plan.heading, Heading { title: "Mine" })
      replies = [
        caller.post_call(Server.drafts.open(id)),
        caller.post_call(Server.drafts.arrange(id, :remove(0))),
        caller.post_call(Server.drafts.remove_entry(id, 0)),
        caller.post_call(Server.drafts.set_heading(id, heading)),
        caller.post_call(Server.drafts.set_cue(id, 0, Edit.of("", "Smile"))),
        caller.post_call(Server.drafts.delete(Seen.of(seen))),
      ]
      expect replies.all(it => it.status() == status)
    }

    school.head.send(Server.drafts.arrange(id, :remove(0)))
    expect school.drafted(id).is_empty()
  })
}

test "a teacher who is made a student can't open their drafts or start another" {
  play(() => {
    (school, (tom, tom_id)) = (open_school(), invited("tom", :teacher))
    starting = Server.drafts.start(:waltz, Heading { title: "Tom's" })
    id = tom.send(starting)
    _ = school.head.send(Server.people.set_role(tom_id, :student))
    expect tom.send(Server.drafts.open(id)) fails e and e.kind is :forbidden
    expect tom.send(starting) fails e and e.message == "Only a teacher can work on routines."
  })
}

test "a draft only takes figures from its own dance's syllabus" {
  play(() => {
    school = open_school()
    id = school.draft("First Waltz", [])
    walks = school.head.send(Server.syllabus.add(:tango, sketch("Walks", left, left).details()))
    adding =
      Server.drafts.arrange(id, :insert([Entry { id: 1, figure_id: each(walks, "nothing") }], none))
    expect school.tess.send(adding) fails e
      and e.message == "That figure isn't on the Waltz syllabus."
  })
}

test "changes that two people make at once are both kept" {
  play(() => {
    simulate(only: [], () => {
      school = open_school()
      id = school.draft("First Waltz", ["Left Change", "Whisk", "Chassé"])
      turn = Entry { id: 9, figure_id: school.figure("Natural Turn").id }
      changes: List<Change> = [:remove(0), :insert([turn], 2)]
      editors = [copy school.tess, copy school.head]
      _ = tasks.map_index(2, i => editors[i].post_call(Server.drafts.arrange(id, changes[i])))
      expect school.drafted(id) == ["Whisk", "Natural Turn", "Chassé"]
    })
  })
}

test "a routine isn't deleted from a screen that's out of date" {
  play(() => {
    school = open_school()
    id = school.draft("First Waltz", ["Whisk", "Chassé"])
    earlier = school.seen(id)
    school.head.send(Server.drafts.arrange(id, :remove(0)))
    expect school.tess.send(Server.drafts.delete(earlier)) fails e and e.code == "changed_elsewhere"
    school.tess.send(Server.drafts.delete(school.seen(id)))
    expect school.seen(id) fails e and e.kind is :not_found
  })
}

// ## Through the page

test "a teacher starts a routine" with test_tabs {
  play(() => {
    tab = open_school().tess.open_tab("/builder")
    tab.click("New routine")
    tab.type(css("dialog h2 + label select"), "rumba")
    tab.type("Title", "Showcase")
    tab.type(css("dialog div + label select"), "gold")
    tab.click("Start arranging")
    expect tab.texts(css("h1")) == ["Showcase"] and tab.texts(css("hgroup .level")) == ["Gold"]
    expect tab.is_visible("Rumba · 0 figures · 0 beats · 0 bars")
  })
}

test "a teacher's list has just their routines, with the latest first" with test_tabs {
  play(() => {
    school = open_school()
    school.release(school.draft("Out", ["Natural Turn"]))
    edited = school.draft("Edited", ["Right Change", "Left Change"])
    school.release(edited)
    school.tess.send(Server.drafts.arrange(edited, :remove(0)))
    _ = school.draft("Flagged", ["Whisk", "Weave"], level: :silver)
    school.withdraw("Weave")
    _ = school.head.send(Server.drafts.start(:jive, Heading { title: "The head's" }))

    tab = school.tess.open_tab("/builder")
    expect tab.texts(css(".row-link")) == ["Flagged", "Edited", "Out"]
    expect tab.texts(css("td:nth-child(4)")) == ["9", "3", "6"]
    expect tab.texts(css("td .status")) == ["Draft", "Changed since release", "Released"]
    expect tab.texts(css("tr:has(.danger) .row-link")) == ["Flagged"]
    expect school.head.send(Server.drafts.list()).size == 4
  })
}

test "another teacher's copy has what was released, and not the later edits" with test_tabs {
  play(() => {
    school = open_school()
    id = school.draft("First Waltz", ["Whisk", "Chassé"])
    school.release(id)
    school.tess.send(Server.drafts.arrange(id, :remove(0)))
    expect not school.sam.open_tab("/routines/{id}").is_visible("Make a copy")
    expect school.sam.send(Server.drafts.start_from(id)) fails e and e.kind is :forbidden

    tab = invited("tom", :teacher).0.open_tab("/routines/{id}")
    expect not tab.is_visible("Edit")
    tab.click("Make a copy")
    expect tab.texts(css("h1")) == ["First Waltz (copy)"]
    expect tab.texts(css(".figure-name")) == ["Whisk", "Chassé"]
  })
}

test "a copy's title says that it's a copy, if there's room" with test_tabs {
  play(() => {
    ((school, id), size) = (first_steps(), each(73, 74))
    heading = copy school.seen(id).value.plan.heading
    title = Title("w".repeat(size))
    _ = school.tess.send(Server.drafts.set_heading(id, Edit.of(heading, Heading {
      ..heading,
      title,
    })))

    school.release(id)
    tab = school.tess.open_tab("/routines/{id}")
    tab.click("Make a copy")
    expect tab.address().starts_with("/builder/")
    expect tab.texts(css("h1")) == [if size == 73 { "{title} (copy)" } else { "{title}" }]
  })
}

test "a new routine's form outlasts its session, and makes just one routine" with test_tabs {
  play(() => {
    _ = open_sample_school()
    tab = invited("tom", :teacher).0.open_tab("/builder")
    tab.click("New routine")
    tab.type("Title", "Spring Waltz")
    elsewhere = open_tab("/account", browser: "phone")
    sign_in_by_form(elsewhere, "tom", "a-password")
    elsewhere.type("Current password", "a-password")
    elsewhere.type("New password", "another-password")
    elsewhere.click("Change password")

    tab.click("Start arranging")
    expect tab.is_visible("Your session has ended.")
    expect signed_in("head").send(Server.drafts.list()).size == 4
    sign_in_by_form(tab, "tom", "another-password")
    expect tab.value("Title") == "Spring Waltz"
    tab.click("Start arranging")
    tab.visit("/builder")
    expect tab.texts(css(".row-link")) == ["Spring Waltz"]
  })
}
