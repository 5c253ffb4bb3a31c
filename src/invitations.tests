// What becomes of an invitation when the person that it belongs to is disabled or demoted.
import tasks
import test_tabs { BrowserTab, css }
import server/scenarios { TestClient, anonymous, becomes_true, checkpoint, kill, start, wait }
import ./account { mailed_code, signed_in }
import ./main { play }
import ./people { id_of, invited }
import ./reset
import ./roles { Role }
import ./school { open_sample_school }

with scenarios

// Returns the code in the link that they're mailed.
pub fn link_from(sender: TestClient, name: Str, role: Role = :student) -> Text {
  since = checkpoint()
  sender.send(Server.people.invite(name, "{name}@example.com", role))
  mailed_code(name, since)
}

// Tries to accept an invitation, and returns whether its link worked.
pub fn accept(code: Str) -> Bool {
  anonymous().send(Server.reset.set_password(code, "a-password")) catch e {
    expect e.code == "bad-link"
    return false
  }

  true
}

// The names of those who have yet to accept.
pub fn waiting(staff: TestClient) -> List<Text> {
  staff.send(Server.people.list()).filter(it => it.is_invited).map(it => it.name).sorted()
}

fn manage(tab: BrowserTab, name: Str, action: Str) {
  tab.click("Manage {name}@example.com")
  tab.click(action)
}

test "a head teacher who has been disabled can't come back by their own invitation" {
  play(() => {
    (head, (bo, bo_id)) = (signed_in("head"), invited("bo", :head))
    link = link_from(bo, "bo-again", role: :head)
    _ = head.send(Server.people.set_disabled(bo_id, true))
    expect not accept(link)
  })
}

test "disabling someone cancels their own invitations for good, and says how many" with test_tabs {
  play(() => {
    (head, (bo, _)) = (signed_in("head"), invited("bo", :head))
    (xena, yves) = (link_from(bo, "xena", role: :head), link_from(bo, "yves"))
    expect accept(link_from(bo, "zoe", role: :teacher))
    will = link_from(head, "will")
    kill()
    start([])

    tab = head.open_tab("/people")
    tab.set_network(each(:ok, :lost_reply(1)))
    manage(tab, "bo", "Disable")
    expect becomes_true(15s, () => tab.is_visible("2 invitations were cancelled."))
    expect tab.texts(css(".list small"))
      == ["head", "bo", "zoe", "will"].map(it => "{it}@example.com")
    expect not accept(xena) and not accept(yves)

    wait(10s)
    manage(tab, "bo", "Enable")
    expect not tab.has_text(css("body"), "cancelled")
    expect not accept(xena) and not accept(yves)
    expect signed_in("zoe").send(Server.account.me()).role is :teacher
    expect accept(will)
    afresh = link_from(head, "xena")
    expect not accept(xena) and accept(afresh)
  })
}

test "demoting someone cancels the invitations that their new role couldn't send" with test_tabs {
  play(() => {
    (head, (bo, _)) = (signed_in("head"), invited("bo", :head))
    links = [
      link_from(bo, "xena", role: :head),
      link_from(bo, "yves"),
      link_from(bo, "zoe", role: :teacher),
    ]
    (role, count) = each(("teacher", 2), ("student", 3))
    tab = head.open_tab("/people")
    manage(tab, "bo", "Make a {role}")
    expect tab.is_visible("{count} invitations were cancelled.")
    expect links.map(it => accept(it)) == [false, role == "teacher", false]
  })
}

test "an invitation belongs to whoever last sent it or changed its role" with test_tabs {
  play(() => {
    (head, (bo, bo_id), (tess, _)) =
      (signed_in("head"), invited("bo", :head), invited("tess", :teacher))
    links = ["xena", "yves", "zoe"].map(name => link_from(tess, name))
    expect bo.send(Server.people.set_role(id_of(bo, "xena"), :head)) == 0
    latest = link_from(head, "yves")

    tab = head.open_tab("/people")
    manage(tab, "tess", "Disable")
    expect tab.is_visible("1 invitation was cancelled.") and waiting(head) == ["xena", "yves"]
    expect head.send(Server.people.set_disabled(bo_id, true)) == 1 and waiting(head) == ["yves"]
    expect not links.any(it => accept(it)) and accept(latest)
  })
}

test "a head teacher can take over another's invitation of a head teacher by sending it again" {
  play(() => {
    (head, (bo, bo_id)) = (signed_in("head"), invited("bo", :head))
    first = link_from(bo, "xena", role: :head)
    latest = link_from(head, "xena", role: :head)
    expect head.send(Server.people.set_disabled(bo_id, true)) == 0
    expect not accept(first) and accept(latest)
  })
}

test "an invitation keeps its sender through a repeated role, a pause and a new link" {
  play(() => {
    (head, (bo, bo_id)) = (signed_in("head"), invited("bo", :head))
    _ = link_from(bo, "xena", role: :head)
    id = id_of(head, "xena")
    _ = head.send(Server.people.set_role(id, :head))
    wait(11m)
    since = checkpoint()
    anonymous().send(Server.reset.send_link("xena@example.com"))
    link = mailed_code("xena", since)
    if each(true, false) { _ = head.send(Server.people.set_disabled(id, true)) }

    expect head.send(Server.people.set_disabled(bo_id, true)) == 1
    expect not accept(link) and waiting(head).is_empty()
  })
}

test "no invitation is left by someone who is removed just as one is sent and another accepted" {
  set_time_limit(2m)
  play(() => {
    simulate(only: [], () => {
      (head, (bo, bo_id)) = (signed_in("head"), invited("bo", :head))
      link = link_from(bo, "xena", role: :head)
      removing =
        each(Server.people.set_disabled(bo_id, true), Server.people.set_role(bo_id, :teacher))
      replies = tasks.map_index(3, i => match i {
        0 => anonymous().post_call(Server.reset.set_password(link, "a-password"))
        1 => head.post_call(removing)
        else => bo.post_call(Server.people.invite("yves", "yves@example.com", :head))
      })

      // Each of the two was either in time, or was refused.
      expect replies[0].status() == 200 or replies[0].contains("bad-link")
      expect replies[1].status() == 200 and replies[2].status() is 200 | 401 | 403
      expect waiting(head).is_empty()
      expect head.send(Server.people.list()).any(it => it.name == "xena")
        == (replies[0].status() == 200)
    })
  })
}

test "a cancelled invitation's link is refused, and a new one works" with test_tabs {
  play(() => {
    head = open_sample_school().head
    link = link_from(head, "ann")
    tab = head.open_tab("/people")
    manage(tab, "ann", "Cancel the invitation")
    expect not tab.is_visible("ann@example.com")
    expect anonymous().send(Server.reset.set_password(link, "a-password")) fails e
      and e.message == "This link has been used or has expired."
    expect accept(link_from(head, "ann"))
  })
}
