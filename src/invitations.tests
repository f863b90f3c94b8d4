// What becomes of someone's invitations when they're disabled or demoted.
import calls { CallError }
import tasks
import test_tabs { css }
import server/scenarios { TestClient, anonymous, checkpoint, consistently, kill, start, wait }
import ./account { mailed_code, signed_in }
import ./earlier_releases { invite_as_before }
import ./main { play }
import ./people { account_id, all_names, disable, enable, invited }
import ./reset
import ./roles { Role }

with scenarios, test_tabs

// Returns the code in their link.
fn invite(staff: TestClient, name: Str, role: Role = :curator) -> Text {
  since = checkpoint()
  staff.send(Server.people.invite(name, "{name.lower_ascii()}@example.com", role))
  mailed_code(name, since)
}

// Returns whether the link worked.
fn accept(code: Str) -> Bool {
  anonymous().send(Server.reset.set_password(code, "a-password")) catch e {
    expect e.code == "bad-link"
    return false
  }

  true
}

fn set_role(staff: TestClient, name: Str, role: Role) {
  staff.send(Server.people.set_role(account_id(name), role))
}

test "disabling someone withdraws the invitations that they were the last to send, for good" {
  play(() => {
    (admin, al) = (signed_in("admin"), invited("Al", :admin).0)
    zeds_link = invite(al, "Zed", :admin)
    expect accept(invite(al, "Yan"))
    _ = invite(al, "Xi")
    xis_link = invite(admin, "Xi")
    kill()
    start([])

    disable(admin, "Al")
    expect not accept(zeds_link)
    expect all_names() == ["Admin", "Al", "Xi", "Yan"]
    wait(11m)  // Nobody gets two links in ten minutes.
    since = checkpoint()
    anonymous().send(Server.reset.send_link("zed@example.com"))
    expect consistently(20s, () => since.outgoing_calls("MAIL").is_empty())
    expect signed_in("yan").send(Server.account.my_name()) == "Yan"
    expect accept(xis_link)

    _ = enable(admin, "Al")
    expect not accept(zeds_link)
    new_link = invite(admin, "Zed")
    expect not accept(zeds_link) and accept(new_link)
    expect not signed_in("zed").send(Server.account.is_editor())
  })
}

test "demoting someone withdraws their invitations, but promoting them or a refusal doesn't" {
  play(() => {
    (admin, al, ann) = (signed_in("admin"), invited("Al", :admin).0, invited("Ann").0)
    zeds_link = invite(al, "Zed", :admin)
    set_role(admin, "Al", :editor)
    expect not accept(zeds_link)
    set_role(admin, "Al", :admin)
    expect not accept(zeds_link)

    dis_link = invite(invited("Edie", :editor).0, "Di")
    set_role(admin, "Edie", :admin)
    expect accept(dis_link)

    flos_link = invite(invited("Ed", :editor).0, "Flo")
    expect disable(ann, "Ed") fails e and e.kind is :forbidden
    expect accept(flos_link)
  })
}

test "the question before disabling someone says that their invitations will go" {
  play(() => {
    _ = invite(invited("Al", :admin).0, "Zed", :admin)
    tab = signed_in("admin").open_tab("/people")
    tab.click("Change al@example.com")
    tab.click("Disable")
    expect tab.has_text(css("dialog"), "each unaccepted invitation that they were the last to send")
    tab.click("Disable account")
    expect tab.texts(css("tbody .status")) == ["Active", "Disabled"]
  })
}

test "an invitation goes with its sender, even while its own account is disabled" {
  play(() => {
    admin = signed_in("admin")
    _ = invite(invited("Al", :admin).0, "Zed", :admin)
    for name in ["Zed", "Al"] { disable(admin, name) }
    expect all_names() == ["Admin", "Al"]
  })
}

test "no invitation is left waiting if one is sent or accepted as its sender loses their role" {
  play(() => {
    (admin, (al, al_id)) = (signed_in("admin"), invited("Al", :admin))
    link = invite(al, "Zed", :admin)
    calls = [
      anonymous().new_call(Server.reset.set_password(link, "a-password")),
      al.new_call(Server.people.invite("Xi", "xi@example.com", :admin)),
      if each(true, false) {
        admin.new_call(Server.people.set_disabled(al_id, true))
      } else {
        admin.new_call(Server.people.set_role(al_id, :editor))
      },
    ]

    simulate(only: [], () => {
      replies = tasks.map_index(3, i => calls[i].send())
      expect replies[2].status() == 200 and replies.all(reply => reply.status() < 500)
      expect all_names()
        == if replies[0].status() == 200 { ["Admin", "Al", "Zed"] } else { ["Admin", "Al"] }
    })
  })
}

test "someone is disabled and loses their invitations, or neither, if the server or its disk fails" {
  set_time_limit(3m)
  play(() => {
    (admin, (al, al_id)) = (signed_in("admin"), invited("Al", :admin))
    link = invite(al, "Zed", :admin)
    _ = simulate(() => admin.post_call(Server.people.set_disabled(al_id, true)))
    expect accept(link) == admin.send(Server.people.list()).all(it => not it.is_disabled)
  })
}

test "an earlier release's invitation stays whoever is disabled, unless they've sent it again" {
  play(() => {
    al = invited("Al", :admin).0
    zeds_link = invite_as_before("zed")
    _ = invite_as_before("xi")
    xis_link = invite(al, "Xi")
    disable(signed_in("admin"), "Al")
    expect accept(zeds_link) and not accept(xis_link)
  })
}

// ## Any order of events, against a plain model

type Name = admin | al | edie | xi | zed
type Sender = Name where it is :al | :edie
type Guest = Name where it is :xi | :zed

type Step =
  | invite(by: Name, Name, Role)
  | accept(Name)
  | withdraw(by: Name, Name)
  | set_role(by: Name, Name, Role)
  | set_disabled(by: Name, Name, Bool)
  | restart

// `sender` is none once they've accepted, and `link` is the only one of theirs that should work.
data Account { role: Role, is_disabled: Bool = false, sender: Name? = none, link: Text? = none }

data Model { accounts: Map<Name, Account>, links: List<(Name, Text)> = [] }

fn Model.withdraw_all_from(edit self, sender: Name) {
  @accounts.retain((_, account) => account.sender != sender)
}

fn Model.is_active(self, name: Name) -> Bool {
  @accounts.get(name) is some(account) and account.sender is none and not account.is_disabled
}

// Who may do what is tested elsewhere, so the model takes the server's word for a refusal.
fn refused(error: CallError) { expect error.kind is :forbidden | :invalid }

fn Model.play(edit self, step: Step) {
  match step {
    :invite(by, name, role) if @is_active(by) => {
      link = invite(signed_in(by.name), name.name, role) catch e { return refused(e) }
      @accounts[name] = Account { role, sender: by, link }
      @links.push((name, link))
    }
    :accept(name) => for (_, link) in @links.filter(it => it.0 == name) {
      is_good = @accounts.get(name)?.link == link
      expect accept(link) == is_good
      if is_good { @accounts[name] = Account { role: @accounts[name].role } }
    }
    :withdraw(by, name) if @is_active(by) and @accounts.has(name) => {
      signed_in(by.name).send(Server.people.withdraw(account_id(name.name))) catch e {
        return refused(e)
      }

      _ = @accounts.swap_remove(name)
    }
    :set_role(by, name, role) if @is_active(by) and @accounts.has(name) and name != :admin => {
      set_role(signed_in(by.name), name.name, role) catch e { return refused(e) }
      if Int(role) < Int(@accounts[name].role) { @withdraw_all_from(name) }
      @accounts[name].role = role
    }
    :set_disabled(by, name, is_disabled)
        if @is_active(by) and @accounts.has(name) and name != :admin => {
      call = Server.people.set_disabled(account_id(name.name), is_disabled)
      signed_in(by.name).send(call) catch e { return refused(e) }
      @accounts[name].is_disabled = is_disabled
      if is_disabled {
        @accounts[name].link = none
        @withdraw_all_from(name)
      }
    }
    :restart => {
      kill()
      start([])
    }
    else => {}
  }
}

// Steps that are all drawn at random seldom leave an invitation waiting, so each round sends two,
// and then changes a sender's account. The first admin is left as they are, to read People.
test "an invitation can be accepted exactly until its last sender is disabled or demoted" (
  rounds: [([(Sender, Guest, Role); 2], Step, Sender, Role?); 3],
) {
  set_time_limit(3m)
  var steps = List<Step>()
  for (invitations, step, sender, new_role) in rounds {
    for (by, guest, role) in invitations { steps.push(:invite(by, guest, role)) }
    steps.push(step)
    steps += match new_role {
      some(role) => [Step.set_role(:admin, sender, role)]
      none => [Step.set_disabled(:admin, sender, true), Step.set_disabled(:admin, sender, false)]
    }
  }

  steps += Name.all.map(name => Step.accept(name))
  play(() => {
    var model = Model { accounts: Map() }
    for (name, role) in [(Name.admin, Role.admin), (:al, :admin), (:edie, :editor)] {
      if name is not :admin { _ = invited(name.name, role) }
      model.accounts[name] = Account { role }
    }

    for step in steps {
      model.play(step)
      everyone = signed_in("admin").send(Server.people.list())
      expect everyone.map(it => (it.name.lower_ascii(), it.is_invited)).sorted()
        == model.accounts.map((name, it) => (Text(name.name), it.sender is not none)).sorted()
    }
  })
}
