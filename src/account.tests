// Scenes get their users from `signed_in`, and from `invited` in people.tests.
import test_tabs { BrowserTab, css, open_tab }
import server/scenarios {
  Checkpoint, TestClient, anonymous, as_user, becomes_true, checkpoint, last_as_reply, wait,
}
import ./main { play }
import ./people { invited }
import ./reset

// Returns the code at the end of the link in the newest mail to them.
pub fn mailed_code(name: Str, since: Checkpoint) -> Text {
  to_them: Text = "MAIL {name.lower_ascii()}@example.com"
  expect becomes_true(20s, () => not since.outgoing_calls(to_them).is_empty())
  line = copy last_as_reply(since.outgoing_calls(to_them)).body.lines()[0]
  Text(line.cut('#').1 else panic("the mail starts with no link"))
}

// The settings in `play` add a head teacher, who is `signed_in("head")`.
//
// `Server.FILE.NAME(…)` makes the call that the page would. A client's `send` sends it and returns
// the result, or fails as it would on the page. `post_call` returns the whole reply.
pub fn signed_in(name: Str) -> TestClient {
  signing_in = Server.account.sign_in("{name}@example.com", "a-password")
  as_user(name).with_login(anonymous().post_call(signing_in))
}

pub fn sign_in_by_form(tab: BrowserTab, name: Str, password: Str) {
  tab.type("Email", "{name}@example.com")
  tab.type("Password", password)
  tab.click("Sign in")
}

test "signing in takes the right password, which its owner can change" with scenarios, test_tabs {
  play(() => {
    (_, tab) = (invited("ann").0, open_tab("/"))
    sign_in_by_form(tab, "ann", "a-wrong-one")
    expect tab.is_visible("Those details don't match an account.")
    sign_in_by_form(tab, "ann", "a-password")
    tab.visit("/account")
    tab.type("Current password", "a-password")
    tab.type("New password", "another-password")
    tab.click("Change password")
    expect tab.is_visible("Your password has been changed.")
  })
}

test "a visitor is told to ask for an invitation" with scenarios, test_tabs {
  play(() => {
    tab = open_tab("/")
    expect tab.is_visible("New here? Ask a teacher for an invitation.")
    expect not tab.is_visible("Create an account")
  })
}

test "a request to join is refused, mails nothing and adds nobody" with scenarios {
  play(() => {
    since = checkpoint()
    codes: List<Text?> = [none, "", "k7qm-2x9d-ht4b"]
    for code in codes {
      joining = Server.account.join("ann", "ann@example.com", "a-password", code)
      expect anonymous().send(joining) fails e and e.message == "You need an invitation to join."
    }

    expect anonymous().send(Server.account.sign_in("ann@example.com", "a-password")) fails _
    anonymous().send(Server.reset.send_link("ann@example.com"))
    wait(1m)
    expect since.outgoing_calls("MAIL").is_empty()
    expect signed_in("head").send(Server.people.list()).map(it => it.email) == ["head@example.com"]
  })
}

test "the first head teacher can put in their own name" with scenarios, test_tabs {
  play(() => {
    tab = signed_in("head").open_tab("/account")
    tab.type("Your name", "Marguerite Okafor")
    tab.click("Save name")
    expect tab.texts(css(".account-name")) == ["Marguerite Okafor"]
  })
}
