import calls { Edit, Seen }
import server/access_test { Customer }
import server/request_search
import server/scenarios { Reply, TestClient, anonymous }
import server/two_worlds
import ../share/changes { Change }
import ../share/cues { Handover }
import ../share/figures { Figure }
import ../share/picks { Choice }
import ../share/plans { Cue, Entry, Heading }
import ../share/sketches { left, promenade, sketch }
import ../share/stretches { alone }
import ./account { signed_in }
import ./drafts { OpenDraft }
import ./main { play }
import ./people { invited }
import ./practice
import ./releases { PreviousRelease }
import ./repair_steps { repair }
import ./repairs
import ./routines { Routine }
import ./sample
import ./school { School, go_back, open_school, seen_by }
import ./syllabus

// This fails if a user can see or change what's another's, or use what's only for staff. It finds
// each export by itself. What's meant for everyone is listed here.
test "each route keeps users apart" with scenarios {
  set_time_limit(5m)
  access_test.run(play, set_up_users, [
    :shared("/_calls/account/join"),
    :shared("/_calls/reset/*"),
    :shared("/_calls/routines/*"),
    :shared_input("POST /_calls/practice/set_starred", "id"),  // Anyone may star any release.
    :shared("/_calls/syllabus/list"),
    :shared("/_calls/syllabus/profile"),
  ])
}

// The test above would let a visitor use a `:shared` route.
test "a visitor can't read what every user shares" with scenarios {
  play(() => {
    (school, visitor) = (open_school(), anonymous())
    id = school.draft("First Waltz", ["Whisk"])
    school.release(id)
    replies = [
      visitor.post_call(Server.routines.list()),
      visitor.post_call(Server.routines.open(id)),
      visitor.post_call(Server.syllabus.list()),
      visitor.post_call(Server.syllabus.profile(school.figure("Whisk").id)),
    ]
    expect replies.all(it => it.status() == 401)
  })
}

// The first test lets a `:shared` route send anything. This one plays a scene twice, changing only
// a secret, and fails if any route then sends an outsider something different.
test "only staff can tell what a member's email address is" with scenarios {
  set_time_limit(5m)
  two_worlds.run(play, worlds => {
    (head, (bo, _)) = (signed_in("head"), invited("bo"))
    _ = worlds.secretly_either(
      owner: head,
      outsiders: [bo, anonymous()],
      () => head.post_call(Server.people.invite("Ann", "ann@example.com", :student)),
      () => head.post_call(Server.people.invite("Ann", "amy@example.com", :student)),
    )

    details = sketch("Whisk", left, left).details()
    figure_id = head.send(Server.syllabus.add(:waltz, details))
    for outsider in [bo, anonymous()] {
      _ = outsider.post_call(Server.syllabus.correct(figure_id, Edit.of(details, details)))
      _ = outsider.post_call(Server.sample.load())
    }
  })
}

test "neither a student nor another teacher can tell what's in a draft" with scenarios {
  set_time_limit(5m)
  two_worlds.run(play, worlds => {
    (school, (tom, _)) = (open_school(), invited("tom", :teacher))
    id = school.draft("First Waltz", ["Whisk", "Chassé"])
    school.release(id)

    // This guess is right in just one of the worlds, which no refusal may give away.
    var guess = copy school.seen(id).value
    _ = guess.plan.entries.remove(0)
    _ = worlds.secretly_either(
      owner: school.tess,
      outsiders: [school.sam, tom],
      () => school.tess.post_call(Server.drafts.arrange(id, :remove(0))),
      () => school.tess.post_call(Server.drafts.arrange(id, :remove(1))),
    )

    for outsider in [copy school.sam, tom] { write_by_guessing(school, outsider, guess) }
  })
}

test "neither a student nor another teacher can tell what the previous release is" with scenarios {
  set_time_limit(5m)
  two_worlds.run(play, worlds => {
    (school, (tom, _)) = (open_school(), invited("tom", :teacher))
    id = school.draft("First Waltz", ["Whisk", "Chassé"])
    _ = worlds.secretly_either(
      owner: school.tess,
      outsiders: [school.sam, tom],
      () => release_with_a_cue_and_without(school, id, "Smile"),
      () => release_with_a_cue_and_without(school, id, "Relax"),
    )

    for outsider in [copy school.sam, tom] {
      write_by_guessing(school, outsider, school.seen(id).value)
    }
  })
}

fn release_with_a_cue_and_without(school: School, id: Str, cue: Cue) -> Reply {
  school.write_cue(id, 0, cue)
  school.release(id)
  school.write_cue(id, 0, "")
  school.tess.post_call(Server.releases.release(school.seen(id)))
}

// two_worlds can't make up these arguments, but it compares the replies.
fn write_by_guessing(school: School, outsider: TestClient, guess: OpenDraft) {
  (id, seen, whisk) = (guess.id, Seen.of(guess), school.figure("Whisk"))
  corrected = sketch("Whisk", left, left).details()
  released = Seen.of(outsider.send(Server.routines.open(id)))
  Routine { danced, released_at, .. } = released.value
  var previous = PreviousRelease {
    id,
    plan: guess.plan,
    danced,
    released_at,
    current_since: released_at,
  }

  previous.plan.entries[0].cue = "Smile"
  replies = [
    outsider.post_call(Server.drafts.arrange(id, :move(0, none))),
    outsider.post_call(Server.drafts.remove_entry(id, 0)),
    outsider.post_call(Server.drafts.set_cue(id, 0, Edit.of("", "Smile"))),
    outsider.post_call(Server.drafts.delete(seen)),
    outsider.post_call(Server.releases.release(seen)),
    outsider.post_call(Server.releases.take_back(seen)),
    outsider.post_call(Server.releases.discard_changes(seen)),
    outsider.post_call(Server.releases.go_back(Seen.of(previous))),
    outsider.post_call(Server.repairs.apply(released, [])),
    outsider.post_call(Server.syllabus.correct(whisk.id, Edit.of(whisk.details(), corrected))),
  ]
  expect replies.all(it => it.status() is 403 | 404)
}

test "nobody else can tell what's on a practice list" with scenarios {
  set_time_limit(20m)
  two_worlds.run(play, worlds => {
    school = open_school()
    ids = ["Whisk", "Right Change", "Right Change"].map(name => school.draft("Waltz", [name]))
    for id in ids { school.release(id) }

    _ = worlds.secretly_either(
      owner: school.sam,
      outsiders: [school.tess, school.head],
      () => star_all(school.sam, ids, true),
      () => star_all(school.sam, ids, false),
    )

    school.withdraw("Right Change")
    repair_and_delete(school, school.tess, ids[1])
    repair_and_delete(school, school.head, ids[2])
  })
}

fn star_all(student: TestClient, ids: [Text], is_starred: Bool) -> Reply {
  for id in ids[1..] { student.send(Server.practice.set_starred(id, is_starred)) }
  student.post_call(Server.practice.set_starred(ids[0], is_starred))
}

// Sends the writes that two_worlds can't make up, about a routine of one withdrawn figure.
fn repair_and_delete(school: School, outsider: TestClient, id: Str) {
  figure = school.figure("Left Change")
  repair(outsider, id, [Choice { stretch: alone(0), figure_ids: [figure.id] }])
  entry_id = seen_by(outsider, id).value.plan.entries[0].id
  _ = outsider.send(Server.drafts.set_cue(id, entry_id, Edit.of("", "Smile")))
  outsider.send(Server.releases.release(seen_by(outsider, id)))
  go_back(outsider, id)
  correction = Edit.of(figure.details(), Figure { ..figure, timing: "1 2 3" }.details())
  _ = outsider.post_call(Server.syllabus.correct(figure.id, correction))
  _ = outsider.post_call(Server.sample.load())
  outsider.send(Server.releases.discard_changes(seen_by(outsider, id)))
  outsider.send(Server.drafts.delete(seen_by(outsider, id)))
}

test "no request breaks a rule, or makes the server panic" (seed: request_search.Seed)
    with scenarios {
  set_time_limit(10m)
  request_search.run(play, seed, set_up_users, requests: 300)
}

// With this set-up a seed takes three times as long, so it gets only a few.
test "no request that corrects, undoes or deletes something breaks a rule" with scenarios {
  set_time_limit(20m)
  request_search.run(play, each(1, 2, 3, 4), set_up_every_write, requests: 300)
}

// List what a lower role may use after `except`, so that a route that's added later is refused too.
const only_for_heads = """
  /_calls/repairs/impact /_calls/people/* /_calls/sample/* /_calls/syllabus/*
  except /_calls/people/list /_calls/people/invite /_calls/people/withdraw
  /_calls/people/set_disabled /_calls/syllabus/list /_calls/syllabus/profile
  """

// This is called for each of two users, on one server. If the test can't make an export work, it
// prints a line to add here, and a release waits for that.
fn set_up_users(name: Str) -> Customer {
  (user, signed_out, head) = (invited(name).0, invited("old-{name}").0, signed_in("head"))
  expect signed_out.post("/_calls/sign_out", "").status() == 204
  ((teacher, _), (leaver, leaver_id)) =
    (invited("teacher-{name}", :teacher), invited("left-{name}", :teacher))
  user.send(Server.practice.set_starred(set_up_routine(name, head, teacher), true))
  Customer {
    people: [user],
    staff: [copy head, copy teacher],  // They may see every user's data.
    staff_only: [
      "/_calls/people/*", "/_calls/drafts/*", "/_calls/sample/*", "/_calls/releases/*",
      "/_calls/repairs/*", "/_calls/syllabus/add", "/_calls/syllabus/correct",
      "/_calls/syllabus/withdraw", "/_calls/syllabus/reinstate",
    ],
    refused: [(signed_out, "/_calls/account/me"), (teacher, only_for_heads)],
    leavers: [(leaver, head.new_call(Server.people.set_disabled(leaver_id, true)))],
  }
}

// Takes a routine through its release, a withdrawal and its repair, and returns its id.
fn set_up_routine(name: Str, head: TestClient, teacher: TestClient) -> Text {
  (turn, spin) = (sketch("Turn for {name}", left, left), sketch("Spin for {name}", left, left))
  turn_id = head.send(Server.syllabus.add(:waltz, turn.details()))
  spin_id = head.send(Server.syllabus.add(:waltz, spin.details()))
  _ = head.send(Server.syllabus.correct(turn_id, Edit.of(turn.details(), turn.details())))

  id = teacher.send(Server.drafts.start(:waltz, Heading { title: "Waltz for {name}" }))
  teacher.send(Server.drafts.arrange(id, :insert([Entry { id: 1, figure_id: turn_id }], none)))
  teacher.send(Server.releases.release(seen_by(teacher, id)))
  head.send(Server.syllabus.withdraw(Seen.of(Figure { ..turn, id: turn_id }), ""))
  repair(teacher, id, [Choice { stretch: alone(0), figure_ids: [spin_id] }])
  id
}

// Also sends the writes whose arguments have to agree with what's saved, which can't be made up.
fn set_up_every_write(name: Str) -> Customer {
  customer = set_up_users(name)
  [head, teacher] = customer.staff else panic("the staff are a head teacher and a teacher")
  set_up_spare_routine(name, teacher, set_up_spare_figure(name, head))

  head.send(Server.people.invite("New {name}", "new-{name}@example.com", :student))
  invited_id = people.id_of(head, "new-{name}")
  _ = head.send(Server.people.set_role(invited_id, :teacher))
  _ = head.send(Server.people.set_disabled(invited_id, true))
  customer
}

// No release keeps this figure, so its pattern can still be corrected. Returns its id.
fn set_up_spare_figure(name: Str, head: TestClient) -> Text {
  wrong = sketch("Basic for {name}", promenade, promenade, level: :silver)
  figure = sketch(wrong.name, left, left)
  id = head.send(Server.syllabus.add(:waltz, wrong.details()))
  _ = head.send(Server.syllabus.correct(id, Edit.of(wrong.details(), figure.details())))
  head.send(Server.syllabus.withdraw(Seen.of(Figure { ..figure, id }), ""))
  head.send(Server.syllabus.reinstate(Seen.of(head.send(Server.syllabus.profile(id)).figure)))
  id
}

// Takes a routine through each kind of edit, and then deletes it.
fn set_up_spare_routine(name: Str, teacher: TestClient, figure_id: Str) {
  heading = Heading { title: "Spare for {name}" }
  id = teacher.send(Server.drafts.start(:waltz, heading))
  entries = List.filled_by(4, i => Entry { id: i, figure_id })
  changes: List<Change> = [
    :insert(entries[..2], none),
    :move(1, 0),
    :replace([Handover { id: 1, heir: 0 }], entries[2..]),
    :remove(2),
    :restore(entries[2], [3]),
  ]
  for change in changes { teacher.send(Server.drafts.arrange(id, change)) }
  _ = teacher.send(Server.drafts.remove_entry(id, 2))

  teacher.send(Server.releases.release(seen_by(teacher, id)))
  _ = teacher.send(Server.drafts.set_cue(id, 0, Edit.of("", "Smile, {name}")))
  _ = teacher.send(Server.drafts.set_heading(id, Edit.of(heading, Heading {
    ..heading,
    level: :gold,
  })))

  teacher.send(Server.releases.release(seen_by(teacher, id)))
  go_back(teacher, id)
  teacher.send(Server.releases.discard_changes(seen_by(teacher, id)))
  teacher.send(Server.releases.take_back(seen_by(teacher, id)))
  teacher.send(Server.drafts.delete(seen_by(teacher, id)))
}
