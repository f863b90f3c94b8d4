// Nobody can take a name that someone else has.
import calls { Edit }
import tasks
import test_tabs
import server/scenarios { TestClient, anonymous, checkpoint, consistently, start }
import ./account { mailed_code, signed_in }
import ./main { play }
import ./newsroom { curator }
import ./people { account_id, all_names, disable, invited }
import ./reset
import ./state

const taken = "That name is taken."

fn rename(person: TestClient, name: Str) {
  _ = person.send(Server.account.rename(Edit.of(person.send(Server.account.my_name()), name)))
}

test "a curator can't take someone else's name, until they've given it up" with scenarios {
  play(() => {
    (edie, ann, bo, _) = (invited("Edie", :editor).0, curator("Ann"), curator("Bo"), curator("Mal"))
    disable(edie, "Mal")
    for name in ["Edie", " EDIE ", "Mal"] { expect rename(bo, name) fails e and e.message == taken }

    rename(bo, "BO")
    expect rename(ann, "Bo") fails e and e.message == taken
    rename(bo, "Bo Lind")
    rename(ann, "Bo")
    expect all_names() == ["Admin", "Bo", "Bo Lind", "Edie", "Mal"]
  })
}

test "an invitation holds its name, until it's withdrawn" with scenarios {
  play(() => {
    edie = invited("Edie", :editor).0
    for _ in 0..2 {
      since = checkpoint()
      edie.send(Server.people.invite("Di", "di@example.com", :curator))
      _ = mailed_code("di", since)
    }

    since = checkpoint()
    another = Server.people.invite("di", "diana@example.com", :curator)
    expect edie.send(another) fails e and e.message == taken
    expect consistently(20s, () => since.outgoing_calls("MAIL").is_empty())
    expect all_names() == ["Admin", "Di", "Edie"]

    edie.send(Server.people.withdraw(account_id("di")))
    edie.send(another)
    _ = mailed_code("diana", since)
    expect all_names() == ["Admin", "Edie", "di"]
  })
}

test "an admin can be added by the settings, whatever names are taken" with scenarios {
  play(() => {
    rename(curator("Bo"), "ADMIN 2")
    start(["ADMIN_EMAIL=second@example.com"])
    expect signed_in("second").send(Server.account.is_admin())
    expect all_names() == ["ADMIN 2", "Admin", "Admin 3"]
  })
}

test "a name can't be drawn backward, to read as someone else's" with scenarios {
  play(() => {
    (edie, bo) = (invited("Edie", :editor).0, curator("Bo"))
    rename(bo, "\u{202e}eidE")
    edie.send(Server.people.invite("\u{202e}nimdA", "di@example.com", :curator))
    expect all_names() == ["Admin", "Edie", "eidE", "nimdA"]
  })
}

test "both forms say that a name is taken" with scenarios, test_tabs {
  play(() => {
    (edie, _) = (invited("Edie", :editor).0, curator("Bo"))
    tab = edie.open_tab("/account")
    tab.type("Your name", "bo")
    tab.click("Save name")
    expect tab.is_visible(taken)
    tab.type("Your name", " Edie  Ash ")
    tab.click("Save name")
    expect tab.is_visible("Your name has been saved.") and not tab.is_visible(taken)

    tab.visit("/people")
    tab.click("Invite someone")
    tab.type("Their name", "Bo")
    tab.type("Their email", "boris@example.com")
    tab.click("Invite")
    expect tab.is_visible(taken) and tab.value("Their email") == "boris@example.com"
    expect all_names() == ["Admin", "Bo", "Edie Ash"]
  })
}

test "a name is measured in characters, and not in bytes" with scenarios, test_tabs {
  play(() => {
    tab = curator("Ann").open_tab("/account")
    for length in [100, 101] {
      tab.type("Your name", "é".repeat(length))
      tab.click("Save name")
      expect tab.is_visible("Enter a name of up to 100 characters.") == (length == 101)
      expect all_names() == ["Admin", "é".repeat(100)]
    }
  })
}

test "if several people ask for one name at once, exactly one gets it" with scenarios {
  play(() => {
    (edie, ann, bo) = (invited("Edie", :editor).0, curator("Ann"), curator("Bo"))
    simulate(only: [], () => {
      replies = tasks.map_index(3, i => match i {
        0 => ann.post_call(Server.account.rename(Edit.of("Ann", "Di")))
        1 => bo.post_call(Server.account.rename(Edit.of("Bo", "DI")))
        else => edie.post_call(Server.people.invite("di", "di@example.com", :curator))
      })

      expect replies.map(reply => reply.status()).sorted() == [200, 400, 400]
      expect all_names().count(name => name.lower_ascii() == "di") == 1
    })
  })
}

test "a name is taken by the test that sources use" with scenarios {
  play(() => {
    (ann, bo) = (curator("Ann"), curator("Bo"))
    rename(ann, "Zo\u{eb} O'Neil-Ash")
    for name in ["ZOE\u{308} O\u{2019}NEIL\u{2013}ASH", "Zo\u{eb}\u{200b}O'Neil-Ash\u{1}"] {
      expect rename(bo, name) fails e and e.message == taken
    }

    rename(bo, "Zoe O'Neil-Ash")
  })
}

test "a refused name leaves someone's earlier invitation working" with scenarios {
  play(() => {
    (edie, since) = (invited("Edie", :editor).0, checkpoint())
    edie.send(Server.people.invite("Di", "di@example.com", :curator))
    code = mailed_code("di", since)
    expect edie.send(Server.people.invite("Edie", "di@example.com", :curator)) fails e
      and e.message == taken
    anonymous().send(Server.reset.set_password(code, "a-password"))
    expect signed_in("di").send(Server.account.my_name()) == "Di"
  })
}

test "accounts that already share a name may keep it, but can't go back to it" {
  var db = state.empty()
  for id in ["edie", "bo"] { db.names.put(id, "Edie") }
  for (id, name) in [("bo", "EDIE"), ("edie", "Edie"), ("bo", "Bo")] {
    account.set_name(edit db, id, name)
    expect account.name_of(db, id) == name
  }

  expect account.set_name(edit db, "bo", "Edie") fails e and e.message == taken
}
