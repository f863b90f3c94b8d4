// What becomes of someone's invitations when they're disabled or demoted.
import test_tabs { css }
import server/scenarios { TestClient, anonymous, checkpoint, consistently, kill, start, wait }
import ./account { mailed_code, signed_in }
import ./main { play }
import ./people { account_id, disable, enable, invited }
import ./reset
import ./roles { Role }

with scenarios, test_tabs

// Returns the code in their link.
fn invite(staff: TestClient, name: Str, role: Role = :curator) -> Text {
  since = checkpoint()
  staff.send(Server.people.invite(name, "{name.lower_ascii()}@example.com", role))
  mailed_code(name, since)
}

// Returns whether the link worked.
fn accept(code: Str) -> Bool {
  anonymous().send(Server.reset.set_password(code, "a-password")) catch e {
    expect e.code == "bad-link"
    return false
  }

  true
}

fn set_role(staff: TestClient, name: Str, role: Role) {
  staff.send(Server.people.set_role(account_id(name), role))
}

fn all_names() -> List<Text> {
  signed_in("admin").send(Server.people.list()).map(person => person.name).sorted()
}

test "disabling someone withdraws the invitations that they were the last to send, for good" {
  play(() => {
    (admin, al) = (signed_in("admin"), invited("Al", :admin).0)
    zeds_link = invite(al, "Zed", :admin)
    expect accept(invite(al, "Yan"))
    _ = invite(al, "Xi")
    xis_link = invite(admin, "Xi")
    kill()
    start([])

    disable(admin, "Al")
    expect not accept(zeds_link)
    expect all_names() == ["Admin", "Al", "Xi", "Yan"]
    wait(11m)  // Nobody gets two links in ten minutes.
    since = checkpoint()
    anonymous().send(Server.reset.send_link("zed@example.com"))
    expect consistently(20s, () => since.outgoing_calls("MAIL").is_empty())
    expect signed_in("yan").send(Server.account.my_name()) == "Yan"
    expect accept(xis_link)

    _ = enable(admin, "Al")
    expect not accept(zeds_link)
    new_link = invite(admin, "Zed")
    expect not accept(zeds_link) and accept(new_link)
    expect not signed_in("zed").send(Server.account.is_editor())
  })
}

test "demoting someone withdraws their invitations, but promoting them or a refusal doesn't" {
  play(() => {
    (admin, al, ann) = (signed_in("admin"), invited("Al", :admin).0, invited("Ann").0)
    zeds_link = invite(al, "Zed", :admin)
    set_role(admin, "Al", :editor)
    expect not accept(zeds_link)
    set_role(admin, "Al", :admin)
    expect not accept(zeds_link)

    dis_link = invite(invited("Edie", :editor).0, "Di")
    set_role(admin, "Edie", :admin)
    expect accept(dis_link)

    flos_link = invite(invited("Ed", :editor).0, "Flo")
    expect disable(ann, "Ed") fails e and e.kind is :forbidden
    expect accept(flos_link)
  })
}

test "the question before disabling someone says that their invitations will go" {
  play(() => {
    _ = invite(invited("Al", :admin).0, "Zed", :admin)
    tab = signed_in("admin").open_tab("/people")
    tab.click("Change al@example.com")
    tab.click("Disable")
    expect tab.has_text(css("dialog"), "each unaccepted invitation that they were the last to send")
    tab.click("Disable account")
    expect tab.texts(css("tbody .status")) == ["Active", "Disabled"]
  })
}
