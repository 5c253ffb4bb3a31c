// These tests break each rule in `State.rules` on purpose. The mutations never do, so nothing else
// would notice if a rule were weakened or removed.

import ../share/plans { Entry, Heading }
import ../share/sketches { left, promenade, right, sketch }

const teacher = Role.teacher.rank()
const head = Role.head.rank()

fn sample_state() -> State {
  var sample = State {}
  put_figure(edit sample, sketch("turn", right, left))
  put_figure(edit sample, sketch("change", left, right))
  put_draft(edit sample, "waltz", "tess", figure_id: "turn")
  sample
}

fn put_draft(edit current: State, id: Str, teacher_id: Str, figure_id: Str = "change") {
  current.save_draft(id, teacher_id, plan_of([figure_id]), Moment.epoch())
}

fn plan_of(figure_ids: [Str]) -> Plan {
  entries = List.filled_by(figure_ids.size, i => Entry { id: i, figure_id: figure_ids[i] })
  Plan { dance: :waltz, heading: Heading { title: "Waltz" }, entries }
}

fn put_figure(edit current: State, figure: Figure) {
  saved = SavedFigure {
    dance: figure.dance,
    details: figure.details(),
    withdrawal: figure.withdrawal,
  }

  current.figures.put(figure.id, saved)
}

// Returns whether the rules let `user_id` make this edit.
fn is_allowed(user_id: Str, role: Int = 0, make_edit: fn(edit State)) -> Bool {
  before = sample_state()
  var after = copy before, tx = saved_state.fake_tx(user_id, Moment.epoch(), role)
  make_edit(edit after)
  saved_state.run_rules(before, after, edit tx)
  tx.broken_rule is none  // It's an Error, whose text() is the rule's message, or else its name.
}

test "only a teacher can set someone else's name" {
  expect is_allowed("ann", current => current.names.put("ann", "Ann"))
  expect not is_allowed("bo", current => current.names.put("ann", "Ann"))
  expect is_allowed("bo", teacher, current => current.names.put("ann", "Ann"))
}

test "only a head teacher changes the syllabus" {
  figure = sketch(each("whisk", "change"), left, promenade)
  expect is_allowed("hana", head, current => put_figure(edit current, figure))
  expect not is_allowed("tess", teacher, current => put_figure(edit current, figure))
}

test "a figure is never deleted, or moved to another dance" {
  expect not is_allowed("hana", head, current => current.figures.remove("change"))
  moved = Figure { ..sketch("change", left, right), dance: :tango }
  expect not is_allowed("hana", head, current => put_figure(edit current, moved))
}

test "only its teacher or a head teacher changes a draft" {
  expect is_allowed("tess", teacher, current => put_draft(edit current, "waltz", "tess"))
  expect is_allowed("hana", head, current => put_draft(edit current, "waltz", "tess"))
  expect not is_allowed(
    "tom",
    teacher,
    current => put_draft(edit current, "waltz", each("tess", "tom")),
  )
  expect not is_allowed("tom", teacher, current => put_draft(edit current, "new", "tess"))
  expect not is_allowed("tom", teacher, current => current.drafts.remove("waltz"))
  expect not is_allowed("sam", current => put_draft(edit current, "new", "sam"))
}
