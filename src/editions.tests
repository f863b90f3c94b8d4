import test_tabs { css }
import server/scenarios { anonymous, becomes_true, wait }
import ./account { signed_in }
import ./main { play }
import ./newsroom {
  board_for, busy_day, curator, march, open_voting, publish, start_today, today, todays_board,
  usual_limits,
}

test "an editor starts an edition, and curators see it listed" with scenarios, test_tabs {
  play(() => {
    (editor, ann) = (signed_in("admin").open_tab("/desk"), curator("Ann"))
    expect ann.open_tab("/desk").is_visible("No edition is under way.")
    editor.click("Start an edition")
    expect editor.value("Day") == "2027-03-01"
    editor.type("Slots on the page", "5")
    editor.type("Most for one topic", "3")
    editor.type("Most for one source", "1")
    editor.click("Start")
    expect editor.address() == todays_board

    tab = ann.open_tab("/desk")
    expect tab.texts(css(".edition-card h3")) == ["Monday, March 1, 2027"]
    expect tab.is_visible("5 slots, with at most 3 for a topic and 1 for a source")
    expect not tab.is_visible("Start an edition")
  })
}

test "a page can't have no slots" with scenarios, test_tabs {
  play(() => {
    tab = signed_in("admin").open_tab("/desk")
    tab.click("Start an edition")
    tab.type("Slots on the page", "0")
    tab.click("Start")
    expect tab.is_visible("Choose a number from 1 to 30.")
  })
}

test "an edition isn't started twice, for a day that has passed, or far ahead" with scenarios {
  play(() => {
    editor = start_today()
    saturday = today.plus_days(-2) else never
    expect editor.send(Server.editions.start(today, usual_limits)) fails e
      and e.message == "That day already has an edition."
    expect editor.send(Server.editions.start(saturday, usual_limits)) fails e
      and e.message == "That day has already passed."
    expect editor.send(Server.editions.start(march(9), usual_limits)) fails e
      and e.message == "Choose a day within the next week."
    editor.send(Server.editions.start(march(8), usual_limits))
    expect editor.send(Server.editions.list()).map(it => it.day) == [march(8), today]
  })
}

test "only an editor starts an edition, and a visitor can't list them" with scenarios {
  play(() => {
    expect curator("Ann").send(Server.editions.start(today, usual_limits)) fails e
      and e.message == "Only an editor can do that."
    expect anonymous().send(Server.editions.list()) fails e and e.kind is :signed_out
  })
}

test "an editor changes the limits, and opening voting locks them" with scenarios, test_tabs {
  play(() => {
    editor = start_today()
    (tab, ann) = (editor.open_tab(todays_board), curator("Ann").open_tab(todays_board))
    tab.click("Change limits")
    tab.type("Most for one source", "1")
    tab.click("Save")
    expect tab.texts(css(".limits dd")) == ["4", "2", "1"]
    expect not ann.is_visible("Change limits") and not ann.is_visible("Open voting")

    tab.click("Open voting")
    tab.click("Lock the limits and open voting")
    expect becomes_true(2s, () => ann.texts(css("[aria-current=step]")) == ["Voting"])
    expect ann.is_visible("Locked") and not tab.is_visible("Change limits")

    limits = board_for(editor).limits
    expect editor.send(Server.editions.set_limits(today, Edit.of(limits, usual_limits))) fails e
      and e.message == "Voting has opened, so the limits are locked."
    expect editor.send(Server.editions.delete(today)) fails e and e.kind is :forbidden
    expect open_voting(editor) fails e and e.message == "Voting is already open."
  })
}

test "a change to the limits that arrives after voting opens is refused" with scenarios, test_tabs {
  play(() => {
    editor = start_today()
    tab = signed_in("admin").open_tab(todays_board)
    tab.click("Change limits")
    tab.type("Slots on the page", "9")
    tab.set_network(:late_request(2s))
    tab.click("Save")
    open_voting(editor)
    wait(10s)
    expect tab.is_visible("Voting has opened, so the limits are locked.")
    expect board_for(editor).limits == usual_limits
  })
}

test "an editor doesn't lock limits that they haven't seen" with scenarios {
  play(() => {
    editor = start_today()
    change = Edit.of(usual_limits, Limits { ..usual_limits, slots: 9 })
    _ = signed_in("admin").send(Server.editions.set_limits(today, change))
    seen = Seen.of(Plan { day: today, limits: usual_limits })
    expect editor.send(Server.editions.open_voting(seen)) fails e and e.code == "changed_elsewhere"
  })
}

test "a curator can't set the limits, open voting or delete an edition" with scenarios {
  play(() => {
    (_, ann) = (start_today(), curator("Ann"))
    change = Edit.of(usual_limits, usual_limits)
    expect ann.send(Server.editions.set_limits(today, change)) fails e and e.kind is :forbidden
    expect open_voting(ann) fails e and e.kind is :forbidden
    expect ann.send(Server.editions.delete(today)) fails e and e.kind is :forbidden
  })
}

test "an edition that was started by mistake can be deleted" with scenarios, test_tabs {
  play(() => {
    tab = start_today().open_tab("/desk")
    tab.click("Monday, March 1, 2027")
    tab.click("Delete edition")
    tab.click("Delete")
    expect tab.is_visible("No edition is under way.")
    tab.visit(todays_board)
    expect tab.is_visible("There's no edition for that day.")
  })
}

test "a published edition moves to the desk's table, and the next one starts from its limits"
    with scenarios, test_tabs {
  play(() => {
    editor = busy_day().edie
    tab = editor.open_tab("/desk")
    expect tab.texts(css(".edition-card strong")) == ["8 stories"]
    publish(editor)
    expect becomes_true(2s, () => tab.is_visible("No edition is under way."))
    expect tab.texts(css("tbody td")) == ["Mar 1, 2027", "Budget passes", "8", "4", "2", "2"]

    wait(1s)
    tab.click("Start an edition")
    expect tab.value("Day") == "2027-03-02" and tab.value("Slots on the page") == "4"
  })
}
