import test_tabs { css }
import server/scenarios { anonymous, becomes_true, wait }
import ../share/sketches { left, sketch }
import ./main { play }
import ./people { invited }
import ./repairs
import ./school { open_school }

test "a new school's syllabus is empty, and a visitor can't read it" with scenarios, test_tabs {
  play(() => {
    expect invited("sam").0.open_tab("/syllabus").is_visible("There are no figures yet.")
    expect anonymous().send(Server.syllabus.list()) fails e and e.kind is :signed_out
  })
}

test "the syllabus is in order of level, and then of name" with scenarios {
  play(() => {
    names = open_school().sam.send(Server.syllabus.list()).map(it => it.name)
    expect names == ["Chassé", "Left Change", "Natural Turn", "Right Change", "Whisk", "Weave"]
  })
}

test "a name is used once in each dance, however it's capitalized" with scenarios {
  play(() => {
    school = open_school()
    whisk = sketch("WHISK ", left, left).details()
    expect school.head.send(Server.syllabus.add(:waltz, whisk)) fails e
      and e.message == "The Waltz already has a figure of that name."
    weave = school.figure("Weave")
    renaming = Server.syllabus.correct(weave.id, Edit.of(weave.details(), whisk))
    expect school.head.send(renaming) fails e and e.message.contains("already has a figure")
    _ = school.head.send(Server.syllabus.add(:samba, whisk))
  })
}

test "a withdrawn figure keeps its name" with scenarios {
  play(() => {
    school = open_school()
    school.withdraw("Whisk")
    expect school.head.send(
      Server.syllabus.add(:waltz, sketch("Whisk", left, left).details())
    ) fails e and e.message.ends_with("It was withdrawn, and you can reinstate it.")
  })
}

test "neither a teacher nor a student can change the syllabus" with scenarios {
  play(() => {
    school = open_school()
    (whisk, details) = (school.figure("Whisk"), sketch("Hover", left, left).details())
    for caller in [copy school.tess, copy school.sam] {
      replies = [
        caller.post_call(Server.syllabus.add(:waltz, details)),
        caller.post_call(Server.syllabus.correct(whisk.id, Edit.of(whisk.details(), details))),
        caller.post_call(Server.syllabus.withdraw(Seen.of(whisk), "")),
        caller.post_call(Server.syllabus.reinstate(Seen.of(whisk))),
      ]
      expect replies.all(it => it.contains("Only a head teacher can change the syllabus."))
    }
  })
}

test "a Reinstate that arrives late doesn't undo a newer withdrawal" with scenarios {
  play(() => {
    school = open_school()
    school.withdraw("Whisk")
    reinstating = Server.syllabus.reinstate(Seen.of(school.figure("Whisk")))
    school.head.send(reinstating)
    expect not school.figure("Whisk").is_withdrawn()

    wait(1m)
    school.withdraw("Whisk")
    expect school.head.send(reinstating) fails e and e.code == "changed_elsewhere"
    expect school.figure("Whisk").is_withdrawn()
  })
}

// ## Through the page

test "a head teacher adds a figure, and a student's open page lists it" with scenarios, test_tabs {
  play(() => {
    school = open_school()
    (tab, student) = (school.head.open_tab("/syllabus"), school.sam.open_tab("/syllabus"))
    expect not student.is_visible("Add a figure")
    tab.click("Add a figure")
    tab.type("Dance", "tango")
    tab.type("Name", "Progressive Link")
    tab.type("Length in beats", "0")
    tab.type("Counted as", "Q Q")
    tab.type("Starting foot", "right")
    tab.type("Foot left free at the end", "left")
    tab.type("Ending hold", "promenade")
    tab.click("Add to the syllabus")
    expect tab.is_visible("Enter from 1 to 64 beats.")
    tab.type("Length in beats", "2")
    tab.click("Add to the syllabus")

    row: List<Text> = [
      "Progressive Link",
      "Bronze",
      "2",
      "Q Q",
      "Right foot · Closed",
      "Left foot · Promenade",
    ]
    expect tab.texts(css("tbody td")) == row
    expect becomes_true(15s, () => student.is_visible("Tango"))
    student.click("Tango")
    expect student.texts(css("tbody td")) == row
  })
}

test "a figure's page lists what joins up with it and is still taught" with scenarios, test_tabs {
  play(() => {
    school = open_school()
    school.withdraw("Chassé")
    tab = school.sam.open_tab("/syllabus")
    tab.click("Whisk")
    expect tab.texts(css(".facts dd")) == ["3", "Left foot · Closed", "Right foot · Promenade"]
    expect tab.texts(css("#before a")) == ["Right Change"]
    expect tab.texts(css("#after a")) == ["Weave"]
    expect not tab.is_visible("Edit") and not tab.is_visible("Withdraw")
  })
}

test "a head teacher corrects a figure, withdraws it and reinstates it" with scenarios, test_tabs {
  play(() => {
    school = open_school()
    tab = school.head.open_tab("/syllabus/{school.figure("Whisk").id}")
    tab.click("Edit")
    tab.type("Name", "Weave")
    tab.click("Save")
    expect tab.is_visible("The Waltz already has a figure of that name.")
    tab.type("Name", "Back Whisk")
    tab.click("Save")
    expect tab.texts(css("h1")) == ["Back Whisk"]

    tab.click("Withdraw")
    tab.type("Reason, which students see too", "It's hard on the knees.")
    tab.click("Withdraw it")
    expect tab.has_text(css(".alert"), "It's hard on the knees.")
    tab.click("Reinstate")
    expect not school.figure("Back Whisk").is_withdrawn()
  })
}

test "a head teacher is told which routines a withdrawal would leave stuck"
    with scenarios, test_tabs {
  play(() => {
    school = open_school()
    school.release(school.draft("Ends with it", ["Right Change", "Whisk"]))
    school.release(school.draft("Needs it", ["Whisk", "Chassé"]))
    hemmed_in = ["Left Change", "Right Change", "Whisk", "Weave"]
    school.release(school.draft("Hemmed in", hemmed_in, level: :silver))
    school.release(school.draft("Without it", ["Chassé"]))
    id = school.figure("Whisk").id
    expect school.tess.send(Server.repairs.impact(id)) fails e and e.kind is :forbidden

    tab = school.head.open_tab("/syllabus/{id}")
    expect tab.texts(css("#appearances a")) == ["Ends with it", "Needs it", "Hemmed in"]
    tab.click("Withdraw")
    expect tab.texts(css("dialog .alert")) == [
      "A replacement will be offered in: Ends with it.",
      "A wider repair, which changes a neighbor too, will be needed in: Needs it.",
      "No repair will be possible in: Hemmed in.",
    ]
  })
}
