// Scenes that begin with accounts that an earlier version saved, and that this one couldn't.
import server/members
import server/password_reset
import server/rules
import server/saved_state
import server/scenarios { anonymous, checkpoint, wait }
import ./account { mailed_code, signed_in }
import ./invitations { accept, link_from }
import ./main as server
import ./people { id_of, invited }
import ./reset
import ./state { database }

with scenarios

// Ann joined by herself, so she has a password and a confirmed address, and was never invited.
// Cy has an invitation with no known sender.
fn save_earlier_data() {
  with saved_state.Store = database.open(state.store_options) {
    password = members.hash_password("a-password", database)
    database.change(rules.no_caller(), (_, tx) => {
      ann = members.add_account(edit tx, "ann@example.com", password, database)
      members.confirm_address(edit tx, ann.id, ann.name, members.allowed_by_app(), database)
      _ = password_reset.invite(edit tx, "cy@example.com", members.allowed_by_app(), database)
    })
  }
}

fn upgraded_server() -> u8 {
  save_earlier_data() catch e { panic("the earlier data wasn't saved: {e}") }
  server.main()
}

fn play(scene: fn()) {
  scenarios.run(upgraded_server, settings: server.scene_settings(), scene)
}

test "a student who joined by themselves still signs in, and can reset their password" {
  play(() => {
    expect signed_in("ann").send(Server.account.me()).role is :student
    since = checkpoint()
    anonymous().send(Server.reset.send_link("ann@example.com"))
    anonymous().send(Server.reset.set_password(mailed_code("ann", since), "another-password"))
    anonymous().send(Server.account.sign_in("ann@example.com", "another-password"))
  })
}

test "an invitation with no known sender stays, until someone makes it theirs" {
  play(() => {
    ((bo, bo_id), (di, _)) = (invited("bo", :head), invited("di", :head))
    expect di.send(Server.people.set_disabled(id_of(di, "head"), true)) == 0

    // Cy's first link was mailed before the scene began.
    wait(11m)
    since = checkpoint()
    anonymous().send(Server.reset.send_link("cy@example.com"))
    var link = mailed_code("cy", since)
    is_taken_over = each(true, false)
    if is_taken_over { link = link_from(bo, "cy") }

    _ = di.send(Server.people.set_disabled(bo_id, true))
    expect accept(link) != is_taken_over
  })
}
