import test_tabs
import server/scenarios { anonymous, wait }
import ../share/sketches { left, sketch }
import ./account { joined }
import ./main { play }
import ./school { open_school }

test "a new school's syllabus is empty, and a visitor can't read it" with scenarios, test_tabs {
  play(() => {
    expect joined("sam").open_tab("/").is_visible("There are no figures yet.")
    expect anonymous().send(Server.syllabus.list()) fails e and e.kind is :signed_out
  })
}

test "the syllabus is in order of level, and then of name" with scenarios {
  play(() => {
    names = open_school().sam.send(Server.syllabus.list()).map(it => it.name)
    expect names == ["Chassé", "Left Change", "Natural Turn", "Right Change", "Whisk", "Weave"]
  })
}

test "a name is used once in each dance, however it's capitalized" with scenarios {
  play(() => {
    school = open_school()
    whisk = sketch("WHISK ", left, left).details()
    expect school.head.send(Server.syllabus.add(:waltz, whisk)) fails e
      and e.message == "The Waltz already has a figure of that name."
    weave = school.figure("Weave")
    renaming = Server.syllabus.correct(weave.id, Edit.of(weave.details(), whisk))
    expect school.head.send(renaming) fails e and e.message.contains("already has a figure")
    _ = school.head.send(Server.syllabus.add(:samba, whisk))
  })
}

test "neither a teacher nor a student can change the syllabus" with scenarios {
  play(() => {
    school = open_school()
    (whisk, details) = (school.figure("Whisk"), sketch("Hover", left, left).details())
    for caller in [copy school.tess, copy school.sam] {
      replies = [
        caller.post_call(Server.syllabus.add(:waltz, details)),
        caller.post_call(Server.syllabus.correct(whisk.id, Edit.of(whisk.details(), details))),
        caller.post_call(Server.syllabus.withdraw(Seen.of(whisk), "")),
        caller.post_call(Server.syllabus.reinstate(Seen.of(whisk))),
      ]
      expect replies.all(it => it.contains("Only a head teacher can change the syllabus."))
    }
  })
}

test "a Reinstate that arrives late doesn't undo a newer withdrawal" with scenarios {
  play(() => {
    school = open_school()
    school.withdraw("Whisk")
    reinstating = Server.syllabus.reinstate(Seen.of(school.figure("Whisk")))
    school.head.send(reinstating)
    expect not school.figure("Whisk").is_withdrawn()

    wait(1m)
    school.withdraw("Whisk")
    expect school.head.send(reinstating) fails e and e.code == "changed_elsewhere"
    expect school.figure("Whisk").is_withdrawn()
  })
}
