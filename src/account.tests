// Scenes get their users from `signed_in`, and from `invited` in people.tests.
//
// `Server.FILE.NAME(…)` makes the call that the page would. A client's `send` sends it and returns
// the result, or fails as it would on the page. `post_call` returns the whole reply.
import test_tabs { BrowserTab, css, open_tab }
import server/scenarios {
  Checkpoint, TestClient, anonymous, as_user, becomes_true, checkpoint, consistently, last_as_reply,
}
import ./main { play }
import ./people { invited }

// Returns the code in the newest mail to them, which starts with a link that ends in it.
pub fn mailed_code(name: Str, since: Checkpoint) -> Text {
  to_them: Text = "MAIL {name.lower_ascii()}@example.com"
  expect becomes_true(20s, () => not since.outgoing_calls(to_them).is_empty())
  line = copy last_as_reply(since.outgoing_calls(to_them)).body.lines()[0]
  Text(line.cut('#').1 else panic("the link has no code"))
}

// The settings in `play` add an admin, who is `signed_in("admin")`.
pub fn signed_in(name: Str) -> TestClient {
  signing_in = Server.account.sign_in("{name}@example.com", "a-password")
  as_user(name).with_login(anonymous().post_call(signing_in))
}

pub fn sign_in_by_form(tab: BrowserTab, name: Str, password: Str) {
  tab.type("Email", "{name}@example.com")
  tab.type("Password", password)
  tab.click("Sign in")
}

test "signing in takes the right password, which its owner can change" with scenarios, test_tabs {
  play(() => {
    (_, tab) = (invited("ann"), open_tab("/desk"))
    sign_in_by_form(tab, "ann", "a-wrong-one")
    expect tab.is_visible("Those details don't match an account.")
    sign_in_by_form(tab, "ann", "a-password")
    tab.visit("/account")
    tab.type("Current password", "a-password")
    tab.type("New password", "another-password")
    tab.click("Change password")
    expect tab.is_visible("Your password has been changed.")
  })
}

test "a visitor is asked to sign in, and has no way to create an account"
    with scenarios, test_tabs {
  play(() => {
    tab = open_tab("/desk")
    expect tab.is_visible("No account yet? Ask an editor to invite you.")
    expect tab.texts(css("label")) == ["Email", "Password"]
    expect tab.texts(css("button")) == ["Sign in"]
  })
}

// The calls are written out, since `Server.account.join` would follow a change to their form.
test "a call to join is refused, with or without a code, and mails nothing" with scenarios {
  play(() => {
    since = checkpoint()
    for body in [
      `{"name": "Bo", "email": "bo@example.com", "password": "a-password"}`,
      `{"name": "Bo", "email": "bo@example.com", "password": "a-password", "code": "k7qm-2x9d"}`,
    ] {
      reply = anonymous().post("/_calls/account/join", body)
      expect reply.status() == 403 and reply.contains("You need an invitation to join.")
    }

    expect consistently(20s, () => since.outgoing_calls("MAIL").is_empty())
    expect anonymous().send(Server.account.sign_in("bo@example.com", "a-password")) fails _
  })
}

test "the first admin gives their own name, and others see it" with scenarios, test_tabs {
  play(() => {
    (tab, ann) = (signed_in("admin").open_tab("/account"), invited("ann", :editor).0)
    tab.type("Your name", "Imogen")
    tab.click("Save name")
    expect ann.send(Server.people.list()).map(person => person.name).sorted() == ["Imogen", "ann"]
  })
}
