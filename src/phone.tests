// Long words on a phone's screen. These tests need layout, so they run in Chromium.
import calls { Edit, Seen }
import test_tabs { BrowserTab, css }
import server/scenarios
import ../share/figures { Details }
import ../share/plans { Heading }
import ../share/sketches { left, right, sketch }
import ./account
import ./drafts
import ./main { play }
import ./people
import ./school { School, open_sample_school, open_school }
import ./syllabus

with scenarios, test_tabs

const width = 390

test "a withdrawn figure's long name is shown whole in Repairs and the builder" {
  set_time_limit(2m)
  play(() => {
    (school, name) = (open_sample_school(), "Reverseway".repeat(6))
    figure = school.figure("Reverse Turn")
    renaming = Edit.of(figure.details(), Details { ..figure.details(), name })
    _ = school.head.send(Server.syllabus.correct(figure.id, renaming))
    school.withdraw(name)

    tab = school.head.open_tab("/")
    tab.resize(width, 800)
    for address in ["/repairs", "/builder/{school.routine("First Steps Waltz")}"] {
      tab.visit(address)
      expect not tab.overflows_horizontally(css("html, .withdrawn"))
      expect tab.texts(css(".withdrawn")).all(it => it == name)
      expect tab.bounding_boxes(css(".withdrawn"))
        .all(it => it.x >= 0.0 and it.x + it.width <= F64(width))
    }
  })
}

fn word(size: Size, start: Str = "") -> Text { start.pad_end(size, fill: 'w') }

// Makes each text that someone can type one word of its greatest length. Returns the id of a
// flagged release, which has a previous one, and whose draft also has a broken join.
fn lengthen_everything(school: School) -> Text {
  id = school.draft(word(80), ["Chassé", "Natural Turn", "Right Change"])
  heading = copy school.seen(id).value.plan.heading
  noting = Edit.of(heading, Heading { ..heading, note: word(500) })
  _ = school.tess.send(Server.drafts.set_heading(id, noting))
  school.release(id)
  for position in 0..3 { school.write_cue(id, position, word(120)) }
  school.release(id)
  school.tess.send(Server.drafts.arrange(id, :move(0, none)))
  _ = school.draft(word(80), ["Natural Turn"])
  _ = school.head.send(
    Server.syllabus.add(:waltz, sketch("Glide", right, left, beats: 12).details())
  )
  school.head.send(Server.syllabus.withdraw(Seen.of(school.figure("Natural Turn")), word(500)))

  for figure in school.head.send(Server.syllabus.list()) {
    name = word(60, start: figure.name.first_bytes(4))
    details = Details { ..figure.details(), name, timing: word(60), note: word(500) }
    _ = school.head.send(Server.syllabus.correct(figure.id, Edit.of(figure.details(), details)))
  }

  _ = school.tess.send(Server.account.rename(Edit.of("tess", word(100))))
  _ = school.head.send(Server.account.rename(Edit.of("Head teacher", word(100))))
  school.head.send(Server.people.invite(word(100), "{word(64)}@example.com", :head))
  id
}

// A box that cuts a word off, or scrolls by itself, is no better than a page that does.
fn fits(tab: BrowserTab) -> Bool {
  boxes = "html, dialog, [popover], [data-kind], [role=listbox], div:has(> table), .card"
  not tab.overflows_horizontally(css("{boxes}, li, td, h1, h2, h3, small"))
}

test "no text that someone can type pushes a screen sideways, or is cut off" {
  set_time_limit(5m)
  play(() => {
    school = open_school()
    (lost, taught) = (school.figure("Natural Turn").id, school.figure("Right Change").id)
    id = lengthen_everything(school)
    first = "1. {word(60, start: "Natu")}"

    // Each address, with what to click there.
    screens: List<(Text, List<Text>)> = [
      ("/", []),
      ("/routines/{id}", []),
      ("/syllabus", []),
      ("/syllabus/{lost}", ["Edit"]),
      ("/syllabus/{taught}", ["Withdraw"]),
      ("/repairs", ["Change a neighbor too", css(".passage:last-child:has(.mark) input")]),
      ("/builder", ["Filter by Teacher"]),
      ("/builder/{id}", ["Change a neighbor too", "Cue for {first}", "Remove {first}", "Details"]),
      ("/builder/{id}", ["More", "Go back to the previous release", "Go back"]),
      ("/people", []),
      ("/account", []),
    ]
    tab = school.head.open_tab("/")
    tab.resize(each(width, 1200), 800)
    var too_wide = List<Text>()
    for (address, clicks) in screens {
      tab.visit(address)
      if not fits(tab) { too_wide.push(address) }
      for label in clicks {
        tab.click(label)
        if not fits(tab) { too_wide.push(label) }
      }
    }

    expect too_wide == []
  })
}
