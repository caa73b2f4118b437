// Scenes get their users from `signed_in`, and from people.tests.
import test_tabs { BrowserTab, open_tab }
import server/scenarios {
  Checkpoint, Reply, TestClient, anonymous, as_user, becomes_true, last_as_reply,
}
import ./main { play }
import ./people { coordinator }

// Returns the code in the newest mail to them, which starts with a link that ends in it.
pub fn mailed_code(name: Str, since: Checkpoint) -> Text {
  to_them: Text = "MAIL {name.lower_ascii()}@example.com"
  expect becomes_true(20s, () => not since.outgoing_calls(to_them).is_empty())
  line = copy last_as_reply(since.outgoing_calls(to_them)).body.lines()[0]
  Text(line.cut('#').1 else line)
}

// The settings in `play` add a production manager, who is `signed_in("manager")`.
pub fn signed_in(name: Str) -> TestClient {
  signing_in = Server.account.sign_in("{name}@example.com", "a-password")
  as_user(name).with_login(anonymous().post_call(signing_in))
}

pub fn sign_in_by_form(tab: BrowserTab, name: Str, password: Str) {
  tab.type("Email", "{name}@example.com")
  tab.type("Password", password)
  tab.click("Sign in")
}

test "signing in takes the right password, which its owner can change" with scenarios, test_tabs {
  play(() => {
    (_, tab) = (coordinator("ann"), open_tab("/"))
    sign_in_by_form(tab, "ann", "a-wrong-one")
    expect tab.is_visible("Those details don't match an account.")
    sign_in_by_form(tab, "ann", "a-password")
    tab.visit("/account")
    tab.type("Current password", "a-password")
    tab.type("New password", "another-password")
    tab.click("Change password")
    expect tab.is_visible("Your password has been changed.")
  })
}

test "someone changes the name that they go by" with scenarios, test_tabs {
  play(() => {
    tab = signed_in("manager").open_tab("/account")
    tab.type("Your name", "Marta Ruiz")
    tab.click("Save name")
    expect tab.has_text("Your account", "Marta Ruiz")
  })
}

test "nobody can take a colleague's name, which would then be on their calls" with scenarios {
  play(() => {
    (ann, _) = (coordinator("ann"), coordinator("bo"))
    names: List<UserName> = ["bo", " BO", "Production  manager"]
    for name in names {
      expect ann.send(Server.account.rename(Edit.of("ann", name))) fails e
        and e.message.contains("Someone else goes by that name")
      inviting = Server.people.invite(name, "cy@example.com", :coordinator)
      expect signed_in("manager").send(inviting) fails e
        and e.message.contains("Someone else goes by that name")
    }

    expect ann.send(Server.account.rename(Edit.of("ann", "Ann"))) == "Ann"
  })
}

test "a name that reads as a colleague's, or as nothing, is refused with the reason"
    with scenarios {
  play(() => {
    (_, bob, manager) = (coordinator("ann"), coordinator("bob"), signed_in("manager"))
    refusals: List<(UserName, Text)> = [
      ("\u{202e}nna\u{202c}", "changes the text's direction"),
      ("ann\u{2800}", "Someone else goes by that name"),
      ("ann\u{1}", "control character"),
      ("ann\u{7f}", "control character"),
      ("\u{2800}", "nothing visible"),
    ]

    for (name, reason) in refusals {
      expect bob.send(Server.account.rename(Edit.of("bob", name))) fails e
        and e.message.contains(reason)
      expect manager.send(Server.people.invite(name, "cy@example.com", :coordinator)) fails e
        and e.message.contains(reason)
    }

    expect manager.send(Server.people.list()).size == 3
    expect bob.send(Server.account.rename(Edit.of("bob", "Anna"))) == "Anna"
    manager.send(Server.people.invite("Zoë O'Neil", "zoe@example.com", :coordinator))
  })
}

test "someone can keep a saved name that would now be refused, but nobody else can take it" {
  name: UserName = each("a nn", "ann\u{1}")
  var db = State {}
  db.names.put("ann", "ann")
  db.names.put("bob", name)
  set_name(edit db, "bob", name)
  set_name(edit db, "ann", "ann")
  expect set_name(edit db, "cy", name) fails e and e.kind is :invalid
  expect db.names.get("bob") == name
}
