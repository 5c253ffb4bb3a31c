// These tests break each rule in `State.rules` on purpose. The mutations never do, so nothing else
// would notice if a rule were weakened or removed.

import ../share/plans { Entry, Heading }
import ../share/sketches { left, promenade, right, sketch, withdrawn }

const teacher = Role.teacher.rank()
const head = Role.head.rank()

// Tess has released a Bronze waltz, which is just a turn, and Sam has starred it.
fn sample_state() -> State {
  var sample = State {}
  put_figure(edit sample, sketch("turn", right, left))
  put_figure(edit sample, sketch("change", left, right))
  put_figure(edit sample, sketch("chasse", promenade, right))
  put_figure(edit sample, sketch("telemark", left, right, level: :silver))
  put_figure(edit sample, withdrawn(sketch("impetus", left, right)))
  put_figure(edit sample, Figure { ..sketch("walks", left, left), dance: :tango })
  put_draft(edit sample, "waltz", "tess", figure_id: "turn")
  put_release(edit sample, ["turn"])
  sample.stars.put(("waltz", "sam"), Moment.epoch())
  sample
}

fn put_release(edit current: State, figure_ids: [Str]) {
  current.publish("waltz", plan_of(figure_ids), Moment.epoch())
}

fn put_draft(edit current: State, id: Str, teacher_id: Str, figure_id: Str = "change") {
  current.save_draft(id, teacher_id, plan_of([figure_id]), Moment.epoch())
}

fn plan_of(figure_ids: [Str]) -> Plan {
  entries = List.filled_by(figure_ids.size, i => Entry { id: i, figure_id: figure_ids[i] })
  Plan { dance: :waltz, heading: Heading { title: "Waltz" }, entries }
}

fn put_figure(edit current: State, figure: Figure) {
  saved = SavedFigure {
    dance: figure.dance,
    details: figure.details(),
    withdrawal: figure.withdrawal,
  }

  current.figures.put(figure.id, saved)
}

// Returns whether the rules let `user_id` make this edit.
fn is_allowed(user_id: Str, role: Int = 0, make_edit: fn(edit State)) -> Bool {
  before = sample_state()
  var after = copy before, tx = saved_state.fake_tx(user_id, Moment.epoch(), role)
  make_edit(edit after)
  passes(before, after, edit tx)
}

fn passes(before: State, after: State, edit tx: saved_state.Tx) -> Bool {
  saved_state.run_rules(before, after, edit tx)
  tx.broken_rule is none  // It's an Error, whose text() is the rule's message, or else its name.
}

test "only a teacher can set someone else's name" {
  expect is_allowed("ann", current => current.names.put("ann", "Ann"))
  expect not is_allowed("bo", current => current.names.put("ann", "Ann"))
  expect is_allowed("bo", teacher, current => current.names.put("ann", "Ann"))
}

test "only a head teacher changes the syllabus" {
  figure = sketch(each("whisk", "change"), left, promenade)
  expect is_allowed("hana", head, current => put_figure(edit current, figure))
  expect not is_allowed("tess", teacher, current => put_figure(edit current, figure))
}

test "a figure is never deleted, or moved to another dance" {
  expect not is_allowed("hana", head, current => current.figures.remove("change"))
  moved = Figure { ..sketch("change", left, right), dance: :tango }
  expect not is_allowed("hana", head, current => put_figure(edit current, moved))
}

test "only its teacher or a head teacher changes a draft" {
  expect is_allowed("tess", teacher, current => put_draft(edit current, "waltz", "tess"))
  expect is_allowed("hana", head, current => put_draft(edit current, "waltz", "tess"))
  expect not is_allowed(
    "tom",
    teacher,
    current => put_draft(edit current, "waltz", each("tess", "tom")),
  )
  expect not is_allowed("tom", teacher, current => put_draft(edit current, "new", "tess"))
  expect not is_allowed("tom", teacher, current => current.drafts.remove("waltz"))
  expect not is_allowed("sam", current => put_draft(edit current, "new", "sam"))
}

test "a routine keeps its teacher" {
  expect not is_allowed(
    "hana",
    head,
    current => put_draft(edit current, "waltz", each("hana", "tom")),
  )
}

test "only its teacher or a head teacher changes a release" {
  expect is_allowed("tess", teacher, current => put_release(edit current, ["change"]))
  expect is_allowed("hana", head, current => current.releases.remove("waltz"))
  expect not is_allowed("tom", teacher, current => current.releases.remove("waltz"))
  expect not is_allowed("tom", teacher, current => put_release(edit current, ["change"]))
}

test "nobody releases a withdrawn figure, though a released one can be withdrawn" {
  expect not is_allowed("hana", head, current => put_release(edit current, ["turn", "impetus"]))
  expect is_allowed(
    "hana",
    head,
    current => put_figure(edit current, withdrawn(sketch("turn", right, left))),
  )
}

test "someone else's star only goes when its routine does" {
  expect is_allowed("sam", current => current.stars.remove(("waltz", "sam")))
  expect not is_allowed("hana", head, current => current.stars.remove(("waltz", "sam")))
  expect not is_allowed(
    "hana",
    head,
    current => current.stars.put((each("waltz", "gone"), "bo"), Moment.epoch()),
  )
  expect is_allowed("tess", teacher, current => {
    current.drafts.remove("waltz")
    current.unpublish("waltz")
    current.stars.remove(("waltz", "sam"))
  })
}

test "a released routine joins up, and suits its dance and level" {
  expect is_allowed("hana", head, current => put_release(edit current, ["turn", "change", "turn"]))
  expect not is_allowed("hana", head, current => put_release(edit current, []))
  expect not is_allowed("hana", head, current => put_release(edit current, ["change", "chasse"]))
  misfit = each("turn", "telemark", "walks", "nothing")
  expect not is_allowed("hana", head, current => put_release(edit current, ["turn", misfit]))
}

test "a released figure keeps its pattern" {
  changed = each(
    sketch("turn", left, left),
    sketch("turn", right, promenade),
    sketch("turn", right, left, beats: 6),
    sketch("turn", right, left, level: :gold),
  )
  expect not is_allowed("hana", head, current => put_figure(edit current, changed))
}

test "every release has a draft" {
  expect not is_allowed("hana", head, current => current.drafts.remove("waltz"))
  stray = Release { plan: plan_of(["turn"]), released_at: Moment.epoch() }
  expect not is_allowed("hana", head, current => current.releases.put("stray", stray))
}

test "a release has up to 100 entries, each with its own id" {
  figure_ids = List.filled_by(101, i => if i % 2 == 0 { "turn"[..] } else { "change" })
  expect is_allowed("tess", teacher, current => put_release(edit current, figure_ids[..100]))
  expect not is_allowed("tess", teacher, current => put_release(edit current, figure_ids))

  var repeated = plan_of(["turn", "change"])
  repeated.entries[1].id = 0
  expect not is_allowed(
    "tess",
    teacher,
    current => current.publish("waltz", repeated, Moment.epoch()),
  )
}

// ## Previous releases

fn release_of(figure_id: Str) -> Release {
  Release { plan: plan_of([figure_id]), released_at: Moment.epoch() }
}

test "a previous release is the last version that was replaced" {
  (turn, change, chasse) = (release_of("turn"), release_of("change"), release_of("chasse"))
  var before = sample_state(), tx = saved_state.fake_tx("tess", Moment.epoch(), teacher)
  put_release(edit before, ["change"])
  expect before.previous_releases.get("waltz") == turn

  // Each release that could follow the change, with the only previous one that may go with it.
  outcomes: List<(Release?, Release?)> = [
    (chasse, change),
    (turn, change),
    (change, turn),
    (Release { ..change, released_at: Moment.epoch() + 1h }, turn),
    (none, none),
  ]
  (release, right_previous) = outcomes[each(0..5)]
  previous = each(some(turn), some(change), some(chasse), none)

  var after = copy before
  after.unpublish("waltz")
  if release is some(it) { after.releases.put("waltz", it) }
  if previous is some(it) { after.previous_releases.put("waltz", it) }
  expect passes(before, after, edit tx) == (previous == right_previous)
}

// ## Invitations

// Adds an account that has no password yet, and returns its id.
fn invite(edit tx: saved_state.Tx, name: Str) -> Text {
  members.add_account(edit tx, "{name}@example.com", members.no_password(), database).id
}

fn with_invitation(id: Str, sender_id: Str, rank: Int = 0) -> State {
  var current = State {}
  current.invitations.put(id, SavedInvitation { sender_id, rank })
  current
}

test "an invitation belongs to whoever gives it its role" {
  var tx = saved_state.fake_tx("hana", Moment.epoch(), head)
  id = invite(edit tx, "ann")
  members.set_role(edit tx, id, teacher, members.allowed_by_app(), database)
  (after, is_right) = each(
    (with_invitation(id, "hana", rank: teacher), true),
    (with_invitation(id, "tess", rank: teacher), false),
    (with_invitation(id, "hana"), false),
    (State {}, false),
  )
  expect passes(State {}, after, edit tx) == is_right
}

test "an invitation otherwise keeps its sender while it's waiting" {
  var tx = saved_state.fake_tx("hana", Moment.epoch(), head)
  id = invite(edit tx, "ann")
  (is_cancelled, has_row) = (each(true, false), each(true, false))
  if is_cancelled {
    members.withdraw_invitation(edit tx, id, members.allowed_by_app(), database)
  }

  after = if has_row { with_invitation(id, "hana") } else { State {} }
  expect passes(with_invitation(id, "tess"), after, edit tx) == (is_cancelled and not has_row)
}

test "an invitation only works while its sender could send it" {
  (sender_rank, rank, is_disabled) =
    (each(0, teacher, head), each(0, teacher, head), each(true, false))
  var tx = saved_state.fake_tx("ann", Moment.epoch())
  id = invite(edit tx, "bo")
  members.set_role(edit tx, id, sender_rank, members.allowed_by_app(), database)
  if is_disabled {
    members.disable(edit tx, id, members.allowed_by_app(), database)
  }

  // Ann accepts Bo's invitation. With no store Bo can't have a password, and so needs a row too.
  after = with_invitation(id, "ann", rank: sender_rank)
  expect passes(with_invitation("ann", id, rank: rank), after, edit tx)
    == (not is_disabled and (sender_rank == head or sender_rank > rank))
}

// For tests of code that only reads the syllabus.
pub fn with_syllabus(listed: [Figure]) -> State {
  var db = State {}
  for figure in listed { put_figure(edit db, figure) }
  db
}
