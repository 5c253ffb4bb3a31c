// Which figure Enter adds, in the builder's picker.
import calls { Seen }
import test_tabs { BrowserTab, css }
import unicode
import server/scenarios { wait }
import ../share/sketches { left, right, sketch }
import ./main { play }
import ./school { first_steps, open_school }
import ./syllabus

with scenarios, test_tabs

const field = "Find a figure"

fn highlighted(tab: BrowserTab) -> List<Text> {
  id = tab.attribute(field, "aria-activedescendant") else return []
  tab.texts(css("[id='{id}'] .choice-name"))
}

test "Enter adds the figure whose whole name is typed, or the first, or the one moved to" {
  play(() => {
    (school, id) = first_steps()
    tab = school.tess.open_tab("/builder/{id}")
    for name in ["6. Chassé from Promenade", "5. Whisk"] { tab.click("Remove {name}") }
    tries: [(Str, [Str], Str)] = [
      ("Whisk", ["enter"], "Whisk"),
      ("Whis", ["enter"], "Back Whisk"),
      ("Whisk", ["up", "enter"], "Back Whisk"),
    ]
    for (typed, keys, added) in tries {
      tab.type(field, typed)
      for key in keys { tab.press(key) }
      expect school.drafted(id)[4..] == [added]
      tab.click("Remove 5. {added}")
    }

    tab.type(field, "Whisk")
    tab.click(css(".choice-name", text: "Back Whisk"))
    expect school.drafted(id)[4..] == ["Back Whisk"]
  })
}

test "a figure whose name is typed is added even if it doesn't join up" {
  play(() => {
    (school, id) = first_steps()
    _ = school.head.send(Server.syllabus.add(:waltz, sketch("Right Whisk", right, right).details()))
    tab = school.tess.open_tab("/builder/{id}")
    tab.type(field, "whisk ")
    expect tab.texts(css(".group, .choice-name"))
      == ["Joins up here", "Right Whisk", "Needs another foot or hold", "Back Whisk", "Whisk"]
    expect highlighted(tab) == ["Whisk"]
    tab.press("enter")
    expect school.drafted(id)[6..] == ["Whisk"]
    expect tab.texts(css(".line:has(.join.danger) :is(.ordinal, .figure-name)")) == ["7", "Whisk"]
  })
}

test "a figure that's been moved to stays highlighted when the groups change" {
  play(() => {
    (school, id) = first_steps()
    tab = school.tess.open_tab("/builder/{id}")
    tab.type(field, "Whisk")
    tab.press("up")
    _ = school.head.send(Server.syllabus.add(:waltz, sketch("Right Whisk", right, right).details()))
    wait(2s)
    expect tab.texts(css(".choice-name")) == ["Right Whisk", "Back Whisk", "Whisk"]
    expect highlighted(tab) == ["Back Whisk"]
  })
}

test "the highlighted figure is scrolled into view" {
  play(() => {
    (school, id) = first_steps()
    for name in List.filled_by(24, i => "{["Back Spin", "Spin Turn"][i % 2]} {i}") + ["Spin"] {
      _ = school.head.send(Server.syllabus.add(:waltz, sketch(name, right, right).details()))
    }

    tab = school.tess.open_tab("/builder/{id}")
    tab.type(field, "Spin!")
    for name in ["Spin", "Back Spin 0"] {
      tab.press("backspace")
      expect highlighted(tab) == [name]
      list = tab.bounding_box(css("[role=listbox]"))
      expect tab.bounding_box(css(".choice-name", text: name)).overlaps(list)
    }
  })
}

// ## Whatever is typed or offered

// Each name is part of another, or differs from one only by an accent.
table Name  | text: Str {
  spin      | "Spin"
  back_spin | "Back Spin"
  spin_turn | "Spin Turn"
  corte     | "Corte"
  accented  | "Corté"
  padded    | " Lock "
  back_lock | "Back Lock"
}

type Spelling = exact | lower | upper | spaced | cut_short

// To toggle a figure is to withdraw it, or else to reinstate it. Adding at the other end of the
// routine puts the figures in other groups.
type Step = retype(Name, Spelling) | toggle(Name) | change_ends
type Steps = List<Step> where it.size <= 5

fn spell(name: Name, spelling: Spelling) -> Text {
  match spelling {
    :exact => name.text
    :lower => unicode.lower(name.text.trim())
    :upper => unicode.upper(name.text)
    :spaced => "\u{a0} {name.text}  "
    :cut_short => name.text.first_bytes(3)
  }
}

test "Enter adds the named figure if it's offered, and otherwise the first" (
  on_left: List<Name>,
  first: Name,
  spelling: Spelling,
  steps: Steps,
) {
  set_time_limit(5m)
  play(() => {
    school = open_school()
    for name in Name.all {
      stance = if on_left.has(name) { left } else { right }
      _ = school.head.send(Server.syllabus.add(:waltz, sketch(name.text, stance, right).details()))
    }

    id = school.draft("Waltz", ["Natural Turn", "Right Change"])
    tab = school.tess.open_tab("/builder/{id}")
    var named: Name? = none, is_at_end = true, expected = List<Text>()
    for step in [Step.retype(first, spelling)] + steps {
      match step {
        :retype(name, how) => {
          tab.type(field, spell(name, how))
          named = if how is :cut_short { none } else { name }
        }
        :toggle(name) => {
          figure = school.figure(name.text)
          if figure.is_withdrawn() {
            school.head.send(Server.syllabus.reinstate(Seen.of(figure)))
          } else {
            school.withdraw(name.text)
          }

          wait(2s)
        }
        :change_ends => {
          tab.click(if is_at_end { "Insert before 2. Right Change" } else { "Add at the end" })
          is_at_end = not is_at_end
        }
      }

      expected = if named is some(name) and not school.figure(name.text).is_withdrawn() {
        [name.text.trim()]
      } else {
        tab.texts(css(".choice-name")).chunks(1).first() else []
      }

      expect highlighted(tab) == expected
    }

    tab.press_in(field, "enter")
    added = school.drafted(id).filter(it => it != "Natural Turn" and it != "Right Change")
    expect added.map(it => Text(it.trim())) == expected
  })
}
