import test_tabs { css }
import server/scenarios { anonymous }
import ./account { signed_in }
import ./main { play }
import ./newsroom { curator, march, start_today, today, usual_limits }

test "an editor starts an edition, and curators see it listed" with scenarios, test_tabs {
  play(() => {
    (editor, ann) = (signed_in("admin").open_tab("/desk"), curator("Ann"))
    expect ann.open_tab("/desk").is_visible("No edition is under way.")
    editor.click("Start an edition")
    expect editor.value("Day") == "2027-03-01"
    editor.type("Slots on the page", "5")
    editor.type("Most for one topic", "3")
    editor.type("Most for one source", "1")
    editor.click("Start")

    tab = ann.open_tab("/desk")
    expect tab.texts(css(".edition-card h3")) == ["Monday, March 1, 2027"]
    expect tab.is_visible("5 slots, with at most 3 for a topic and 1 for a source")
    expect not tab.is_visible("Start an edition")
  })
}

test "a page can't have no slots" with scenarios, test_tabs {
  play(() => {
    tab = signed_in("admin").open_tab("/desk")
    tab.click("Start an edition")
    tab.type("Slots on the page", "0")
    tab.click("Start")
    expect tab.is_visible("Choose a number from 1 to 30.")
  })
}

test "an edition isn't started twice, for a day that has passed, or far ahead" with scenarios {
  play(() => {
    editor = start_today()
    saturday = today.plus_days(-2) else never
    expect editor.send(Server.editions.start(today, usual_limits)) fails e
      and e.message == "That day already has an edition."
    expect editor.send(Server.editions.start(saturday, usual_limits)) fails e
      and e.message == "That day has already passed."
    expect editor.send(Server.editions.start(march(9), usual_limits)) fails e
      and e.message == "Choose a day within the next week."
    editor.send(Server.editions.start(march(8), usual_limits))
    expect editor.send(Server.editions.list()).map(it => it.day) == [march(8), today]
  })
}

test "only an editor starts an edition, and a visitor can't list them" with scenarios {
  play(() => {
    expect curator("Ann").send(Server.editions.start(today, usual_limits)) fails e
      and e.message == "Only an editor can do that."
    expect anonymous().send(Server.editions.list()) fails e and e.kind is :signed_out
  })
}
