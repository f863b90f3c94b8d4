// Nobody can take a name that someone else has.
import calls { Edit }
import server/scenarios { TestClient, checkpoint, consistently, start }
import ./account { mailed_code, signed_in }
import ./main { play }
import ./newsroom { curator }
import ./people { account_id, disable, invited }

const taken = "That name is taken."

fn rename(person: TestClient, name: Str) {
  _ = person.send(Server.account.rename(Edit.of(person.send(Server.account.my_name()), name)))
}

fn all_names() -> List<Text> {
  signed_in("admin").send(Server.people.list()).map(person => person.name).sorted()
}

test "a curator can't take someone else's name, until they've given it up" with scenarios {
  play(() => {
    (edie, ann, bo, _) = (invited("Edie", :editor).0, curator("Ann"), curator("Bo"), curator("Mal"))
    disable(edie, "Mal")
    for name in ["Edie", " EDIE ", "Mal"] { expect rename(bo, name) fails e and e.message == taken }

    rename(bo, "BO")
    expect rename(ann, "Bo") fails e and e.message == taken
    rename(bo, "Bo Lind")
    rename(ann, "Bo")
    expect all_names() == ["Admin", "Bo", "Bo Lind", "Edie", "Mal"]
  })
}

test "an invitation holds its name, until it's withdrawn" with scenarios {
  play(() => {
    edie = invited("Edie", :editor).0
    for _ in 0..2 {
      since = checkpoint()
      edie.send(Server.people.invite("Di", "di@example.com", :curator))
      _ = mailed_code("di", since)
    }

    since = checkpoint()
    another = Server.people.invite("di", "diana@example.com", :curator)
    expect edie.send(another) fails e and e.message == taken
    expect consistently(20s, () => since.outgoing_calls("MAIL").is_empty())
    expect all_names() == ["Admin", "Di", "Edie"]

    edie.send(Server.people.withdraw(account_id("di")))
    edie.send(another)
    _ = mailed_code("diana", since)
    expect all_names() == ["Admin", "Edie", "di"]
  })
}

test "an admin can be added by the settings, whatever names are taken" with scenarios {
  play(() => {
    rename(curator("Bo"), "ADMIN 2")
    start(["ADMIN_EMAIL=second@example.com"])
    expect signed_in("second").send(Server.account.is_admin())
    expect all_names() == ["ADMIN 2", "Admin", "Admin 3"]
  })
}

test "a name can't be drawn backward, to read as someone else's" with scenarios {
  play(() => {
    (edie, bo) = (invited("Edie", :editor).0, curator("Bo"))
    rename(bo, "\u{202e}eidE")
    edie.send(Server.people.invite("\u{202e}nimdA", "di@example.com", :curator))
    expect all_names() == ["Admin", "Edie", "eidE", "nimdA"]
  })
}
