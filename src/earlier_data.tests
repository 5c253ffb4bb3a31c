// Scenes that begin with accounts that an earlier version saved, and that this one couldn't.
import server/members
import server/rules
import server/saved_state
import server/scenarios { anonymous, checkpoint }
import ./account { mailed_code, signed_in }
import ./main as server
import ./reset
import ./state { database }

with scenarios

// Ann joined by herself, so she has a password and a confirmed address, and was never invited.
fn save_earlier_data() {
  with saved_state.Store = database.open(state.store_options) {
    password = members.hash_password("a-password", database)
    database.change(rules.no_caller(), (_, tx) => {
      ann = members.add_account(edit tx, "ann@example.com", password, database)
      members.confirm_address(edit tx, ann.id, ann.name, members.allowed_by_app(), database)
    })
  }
}

fn upgraded_server() -> u8 {
  save_earlier_data() catch e { panic("the earlier data wasn't saved: {e}") }
  server.main()
}

fn play(scene: fn()) {
  scenarios.run(upgraded_server, settings: server.scene_settings(), scene)
}

test "a student who joined by themselves still signs in, and can reset their password" {
  play(() => {
    expect signed_in("ann").send(Server.account.me()).role is :student
    since = checkpoint()
    anonymous().send(Server.reset.send_link("ann@example.com"))
    anonymous().send(Server.reset.set_password(mailed_code("ann", since), "another-password"))
    anonymous().send(Server.account.sign_in("ann@example.com", "another-password"))
  })
}
