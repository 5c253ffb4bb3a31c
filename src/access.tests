import calls { Edit }
import server/access_test { Customer }
import server/scenarios { anonymous }
import server/two_worlds
import ../share/sketches { left, sketch }
import ./account { joined, signed_in }
import ./main { play }
import ./people { invited }
import ./syllabus

// This fails if a user can see or change what's another's, or use what's only for staff. It finds
// each export by itself. What's meant for everyone is listed here.
test "each route keeps users apart" with scenarios {
  set_time_limit(5m)
  access_test.run(play, set_up_users, [
    :shared("/_calls/account/join"),
    :shared("/_calls/reset/*"),
    :shared("/_calls/routines/*"),
    :shared("/_calls/syllabus/list"),
    :shared("/_calls/syllabus/profile"),
  ])
}

// The test above lets a `:shared` route send anything. This one plays a scene twice, changing only
// a secret, and fails if any route then sends an outsider something different.
test "only staff can tell what a member's email address is" with scenarios {
  set_time_limit(5m)
  two_worlds.run(play, worlds => {
    (head, (bo, _)) = (signed_in("head"), invited("bo"))
    _ = worlds.secretly_either(
      owner: head,
      outsiders: [bo, anonymous()],
      () => head.post_call(Server.people.invite("Ann", "ann@example.com", :student)),
      () => head.post_call(Server.people.invite("Ann", "amy@example.com", :student)),
    )
  })
}

// List what a lower role may use after `except`, so that a route that's added later is refused too.
const only_for_heads = """
  /_calls/repairs/impact /_calls/people/* /_calls/sample/* /_calls/syllabus/*
  except /_calls/people/list /_calls/people/invite /_calls/people/withdraw
  /_calls/people/set_disabled /_calls/syllabus/list /_calls/syllabus/profile
  """

// This is called for each of two users, on one server. If the test can't make an export work, it
// prints a line to add here, and a release waits for that.
fn set_up_users(name: Str) -> Customer {
  (user, signed_out, head) = (joined(name), joined("old-{name}"), signed_in("head"))
  expect signed_out.post("/_calls/sign_out", "").status() == 204
  ((teacher, _), (leaver, leaver_id)) =
    (invited("teacher-{name}", :teacher), invited("left-{name}", :teacher))
  details = sketch("Turn for {name}", left, left).details()
  figure_id = head.send(Server.syllabus.add(:waltz, details))
  _ = head.send(Server.syllabus.correct(figure_id, Edit.of(details, details)))
  Customer {
    people: [user],
    staff: [copy head, copy teacher],  // They may see every user's data.
    staff_only: [
      "/_calls/people/*", "/_calls/drafts/*", "/_calls/sample/*", "/_calls/releases/*",
      "/_calls/repairs/*", "/_calls/syllabus/add", "/_calls/syllabus/correct",
      "/_calls/syllabus/withdraw", "/_calls/syllabus/reinstate",
    ],
    refused: [(signed_out, "/_calls/account/me"), (teacher, only_for_heads)],
    leavers: [(leaver, head.new_call(Server.people.set_disabled(leaver_id, true)))],
  }
}
