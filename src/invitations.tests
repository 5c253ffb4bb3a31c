// What becomes of an invitation when the person that it belongs to is disabled or demoted.
import server/scenarios { TestClient, anonymous, checkpoint }
import ./account { mailed_code, signed_in }
import ./main { play }
import ./people { invited }
import ./reset
import ./roles { Role }

with scenarios

// Returns the code in the link that they're mailed.
pub fn link_from(sender: TestClient, name: Str, role: Role = :student) -> Text {
  since = checkpoint()
  sender.send(Server.people.invite(name, "{name}@example.com", role))
  mailed_code(name, since)
}

// Tries to accept an invitation, and returns whether its link worked.
pub fn accept(code: Str) -> Bool {
  anonymous().send(Server.reset.set_password(code, "a-password")) catch e {
    expect e.code == "bad-link"
    return false
  }

  true
}

test "a head teacher who has been disabled can't come back by their own invitation" {
  play(() => {
    (head, (bo, bo_id)) = (signed_in("head"), invited("bo", :head))
    link = link_from(bo, "bo-again", role: :head)
    _ = head.send(Server.people.set_disabled(bo_id, true))
    expect not accept(link)
  })
}
