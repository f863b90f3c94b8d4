import test_tabs { css, open_tab }
import server/scenarios { TestClient, anonymous, checkpoint }
import ./account { mailed_code, signed_in }
import ./main { play }
import ./people
import ./reset
import ./roles { Role }

// Returns someone whom the admin has invited, and their account's id.
pub fn invited(name: Str, role: Role = :curator) -> (TestClient, Text) {
  (admin, since) = (signed_in("admin"), checkpoint())
  admin.send(Server.people.invite(name, "{name.lower_ascii()}@example.com", role))
  anonymous().send(Server.reset.set_password(mailed_code(name, since), "a-password"))
  (signed_in(name), listed_account_id(admin, name))
}

pub fn account_id(name: Str) -> Text { listed_account_id(signed_in("admin"), name) }

pub fn all_names() -> List<Text> {
  signed_in("admin").send(Server.people.list()).map(person => person.name).sorted()
}

pub fn disable(staff: TestClient, name: Str) {
  staff.send(Server.people.set_disabled(account_id(name), true))
}

// Returns their new session, since disabling them ended the old one.
pub fn enable(staff: TestClient, name: Str) -> TestClient {
  staff.send(Server.people.set_disabled(account_id(name), false))
  signed_in(name)
}

fn listed_account_id(staff: TestClient, name: Str) -> Text {
  address = "{name.lower_ascii()}@example.com"
  everyone = staff.send(Server.people.list())
  copy (everyone.first_where(it => it.email == address) else panic("not listed")).id
}

test "an admin invites someone as an editor, demotes them, and disables them"
    with scenarios, test_tabs {
  play(() => {
    (office, since) = (signed_in("admin").open_tab("/account"), checkpoint())
    office.click("People")
    office.click("Invite someone")
    office.type("Their name", "ann")
    office.type("Their email", "ann@example.com")
    office.type("Their role", "editor")
    office.click("Invite")
    anonymous().send(Server.reset.set_password(mailed_code("ann", since), "a-password"))

    ann = signed_in("ann")
    expect ann.send(Server.people.list()).size == 2
    office.click("Change ann@example.com")
    office.click("Make curator")
    expect ann.send(Server.people.list()) fails e and e.kind is :forbidden
    office.click("Change ann@example.com")
    office.click("Disable")
    office.click("Disable account")
    expect office.texts(css("tbody .status")) == ["Active", "Disabled"]
    expect ann.send(Server.people.list()) fails e and e.kind is :signed_out
  })
}

test "an admin withdraws an invitation from its menu" with scenarios, test_tabs {
  play(() => {
    (admin, since) = (signed_in("admin"), checkpoint())
    admin.send(Server.people.invite("Di", "di@example.com", :curator))
    _ = mailed_code("di", since)
    tab = admin.open_tab("/people")
    expect tab.texts(css("tbody .status")) == ["Active", "Invited"]
    tab.click("Change di@example.com")
    expect tab.texts(css("[role=menuitem]"))
      == ["Make editor", "Make admin", "Disable", "Withdraw the invitation"]
    tab.click("Withdraw the invitation")
    expect tab.texts(css("tbody td:first-child")) == ["Admin"]
  })
}

test "an editor can't give a role, or change their equals or an admin" with scenarios {
  play(() => {
    ((ann, _), _) = (invited("ann", :editor), invited("bo", :editor))
    inviting = Server.people.invite("cy", "cy@example.com", :editor)
    expect ann.send(inviting) fails e and e.kind is :forbidden
    for person in ann.send(Server.people.list()) {
      expect ann.send(Server.people.set_disabled(person.id, true)) fails e and e.kind is :forbidden
    }
  })
}

test "People offers to change just the accounts that the server lets someone change"
    with scenarios {
  (name, offered) = each(("al", "Admin, Ann, Ed, Edie"), ("edie", "Ann"))
  play(() => {
    for (guest, role) in [
      ("Al", Role.admin),
      ("Edie", :editor),
      ("Ed", :editor),
      ("Ann", :curator),
    ] {
      _ = invited(guest, role)
    }

    staff = signed_in(name)
    everyone = staff.send(Server.people.list())
    expect everyone.filter(it => it.may_change).map(it => it.name).sorted().join(", ") == offered
    for person in everyone {
      reply = staff.post_call(Server.people.set_disabled(person.id, true))
      expect reply.status() == if person.may_change { 200 } else { 403 }
    }
  })
}

test "an admin can disable another, even the first, but not themselves" with scenarios {
  play(() => {
    ((ann, ann_id), first) = (invited("ann", :admin), signed_in("admin"))
    ann.send(Server.people.set_disabled(listed_account_id(ann, "admin"), true))
    expect first.send(Server.people.list()) fails e and e.kind is :signed_out
    expect ann.send(Server.people.set_disabled(ann_id, true)) fails e and e.kind is :forbidden
  })
}
