import test_tabs { css, open_tab }
import time
import server/scenarios { anonymous, checkpoint, kill, move_clock, start, wait }
import ./account { signed_in }
import ./editions
import ./main { play }
import ./newsroom {
  busy_day, correct, enter, march, open_voting, prepare_one_story, publish, publish_one_story,
  retract, start_today, story, story_id, todays_board, usual_limits, vote,
}
import ./publishing

with scenarios, test_tabs

test "an editor previews the page and publishes it, and a visitor reads it" {
  play(() => {
    (team, visitor) = (busy_day(), open_tab("/", browser: "visitor"))
    expect visitor.has_text(css("main"), "at work on the first edition")
    ann = team.ann.open_tab(todays_board)
    ann.click("Preview")
    expect ann.count(css("article")) == 4 and not ann.is_visible("Publish this page")

    editor = team.edie.open_tab(todays_board)
    editor.click("Preview and publish")
    editor.click("Publish this page")
    expect editor.is_visible(
      "This ends the voting. Afterward, a story can only be corrected or retracted."
    )
    editor.click("Publish")
    expect editor.address() == "/editions/2027-03-01"

    visitor.reload()
    expect visitor.texts(css("article h2"))
      == ["Budget passes", "Mayor resigns", "Comet sighted", "Museum reopens"]
    expect visitor.texts(css(".kicker")) == ["Politics", "Politics", "Science", "Culture"]
    expect visitor.texts(css(".credit")) == ["Wire", "Post", "Wire", "Herald"]
    expect visitor.is_visible("Monday, March 1, 2027")
    expect visitor.is_visible("4 stories · 3 topics · 3 sources")
    expect visitor.has_text(css(".colophon"), "had 4 slots, with at most 2 for a topic and 2 for")

    // The curators keep the explanations, but have nothing left to press.
    ann.visit(todays_board)
    expect ann.count(css(".explanation")) == 4
      and ann.count(css(".candidates .stories button")) == 0
    expect ann.texts(css(".tally")) == ["4", "3", "3", "2", "2", "1", "1", "0"]
    expect ann.count(css(".shortfall")) == 0
    expect ann.is_visible("4 people voted.") and not ann.is_visible("Add a story")
    ann.click("Read the edition")
    expect ann.address() == "/editions/2027-03-01"
  })
}

test "if a vote changes the page while the editor is confirming, they have to look again" {
  play(() => {
    team = busy_day()
    editor = team.edie.open_tab("{todays_board}/preview")
    editor.click("Publish this page")
    vote(team.cy, story_id(team.edie, "Cup final tonight"))
    wait(2s)
    editor.click("Publish")
    expect editor.has_text(css("body"), "has changed since")
    expect anonymous().send(Server.paper.latest()) is none

    editor.click("Publish this page")
    editor.click("Publish")
    expect editor.texts(css("article h2"))
      == ["Budget passes", "Mayor resigns", "Cup final tonight", "Museum reopens"]
  })
}

test "an editor is warned of empty slots, and that nobody has voted" {
  play(() => {
    editor = start_today()
    _ = enter(editor, "Rates rise", "Economy", "Post")
    _ = enter(editor, "Rents fall", "Housing", "Post")
    _ = enter(editor, "Pay stalls", "Work", "Post")
    open_voting(editor)
    tab = editor.open_tab("{todays_board}/preview")
    expect tab.is_visible("2 stories · 2 topics · 1 source")
    tab.click("Publish this page")
    expect tab.has_text(css("dialog"), "It leaves 2 slots empty. Nobody has voted yet.")
  })
}

test "a visitor gets the latest date first, and turns past the days with no published page" {
  play(() => {
    editor = signed_in("admin")
    for day in [4, 1, 2] { publish_one_story(editor, march(day)) }
    for day in [3, 5] { editor.send(Server.editions.start(march(day), usual_limits)) }
    wait_until("2027-03-05T09:00:00Z")

    tab = open_tab("/", browser: "visitor")
    expect tab.attribute("News of March 4", "href") == "https://example.com/4"
    tab.click("March 2, 2027")
    expect tab.texts(css("article h2")) == ["News of March 2"]
    expect tab.texts(css("main nav a")) == ["March 1, 2027", "March 4, 2027"]
    tab.visit("/editions/2027-03-03")
    expect tab.is_visible("No edition has been published for that day.")
    tab.visit(todays_board)
    expect tab.is_visible("Sign in")
  })
}

fn home_day() -> Date? { anonymous().send(Server.paper.latest())?.page.day }

fn wait_until(text: Str) {
  moment = time.parse(text) else panic("not a time")
  wait(Duration.from_ms(moment.ms() - checkpoint().at))
}

test "an edition that's published early waits for its day, and then takes over" {
  play(() => {
    editor = signed_in("admin")
    for day in [6, 4] { publish_one_story(editor, march(day)) }
    expect home_day() == march(4)
    publish_one_story(editor, march(1))
    expect home_day() == march(1)

    tab = open_tab("/archive", browser: "visitor")
    expect tab.texts(css(".archived li")) == [6, 4, 1].map(day => "News of March {day}")
    for day in [4, 6] {
      tab.visit("/editions/{march(day)}")
      expect tab.texts(css("article h2")) == ["News of March {day}"]
    }

    wait_until("2027-03-01T20:00:00Z")
    publish_one_story(editor, march(2))
    expect home_day() == march(2)
    wait_until("2027-03-03T09:59:00Z")
    tab.visit("/")
    expect tab.texts(css("article h2")) == ["News of March 2"]
    wait_until("2027-03-03T10:00:00Z")
    tab.reload()
    expect tab.texts(css("article h2")) == ["News of March 4"]
  })
}

test "an editor is told if the edition that they're publishing will wait" {
  play(() => {
    editor = signed_in("admin")
    publish_one_story(editor, march(1))
    prepare_one_story(editor, march(2))
    wait_until("2027-03-01T09:59:00Z")
    tab = editor.open_tab("/desk/2027-03-02/preview")
    tab.click("Publish this page")
    expect tab.has_text(css("dialog"), "It won't be the home page until its day begins")
    expect tab.has_text(css("dialog"), "on Mar 1, 2027, 10:00")
    tab.click("Cancel")

    wait(1m)
    tab.click("Publish this page")
    expect tab.has_text(css("dialog"), "This ends the voting")
      and not tab.screen().contains("home page")
  })
}

// Each edition is published after up to 12 more hours.
test "an early edition is said to wait exactly if it isn't the home page at once" (
  editions: [(u8, u8); 4],
) {
  play(() => {
    editor = signed_in("admin")
    var days = Set<Int>()
    for (pick, hours) in editions {
      day = 3 + Int(pick) % 6
      if days.has(day) { continue }
      days.add(day)
      prepare_one_story(editor, march(day))
      move_clock(1h * (Int(hours) % 13))
      said = editor.send(Server.publishing.waits_until(march(day)))
      publish(editor, day: march(day))
      beginning = march(day - 1).start_of_day() + 10h
      is_waiting = checkpoint().at < beginning.ms() and home_day() != march(day)
      expect said == if is_waiting { some(beginning) } else { none }
    }
  })
}

test "the archive's second page starts where the first one ends" {
  play(() => {
    for day in 1..=15 {
      publish_one_story(signed_in("admin"), march(day))
      if day == 8 { wait(24h * 7) }
    }

    tab = open_tab("/archive", browser: "visitor")
    expect tab.texts(css(".archived li")) == List.filled_by(14, i => "News of March {15 - i}")
    tab.click("Older editions")
    expect tab.texts(css(".archived li")) == ["News of March 1"]
    expect not tab.is_visible("Older editions")
  })
}

test "the Corrections page has the latest written first, 20 at a time, whatever the clock said" {
  play(() => {
    editor = signed_in("admin")
    for day in [1, 2] { publish_one_story(editor, march(day)) }
    wait(24h)
    for number in 1..=20 {
      correct(editor, "News of March 2", "News {number}", "Slip {number}", day: march(2))
    }

    tab = open_tab("/corrections", browser: "visitor")
    expect tab.count(css(".note")) == 20 and not tab.is_visible("Older corrections")
    kill()
    move_clock(-1h)
    start([])
    correct(editor, "News of March 1", "Old news", "Yesterday's slip", day: march(1))
    expect home_day() == march(2)

    tab.reload()
    expect tab.texts(css(".note bdi"))
      == ["Yesterday's slip"] + List.filled_by(19, i => "Slip {20 - i}")
    expect tab.attribute("Edition of March 1, 2027", "href") == "/editions/2027-03-01"
    tab.click("Older corrections")
    expect tab.texts(css(".note bdi")) == ["Slip 1"] and not tab.is_visible("Older corrections")
    tab.click("Edition of March 2, 2027")
    expect tab.texts(css("article h2")) == ["News 20"]

    // The corrections that go with a story leave no gap, and no further page.
    retract(editor, "News of March 2", "Untrue", day: march(2))
    tab.click("Corrections")
    expect tab.texts(css(".note bdi")) == ["Untrue", "Yesterday's slip"]
    expect not tab.is_visible("Older corrections")
  })
}

test "the Corrections page takes any cursor" {
  play(() => {
    editor = signed_in("admin")
    publish_one_story(editor, march(1))
    retract(editor, "News of March 1", "Untrue")
    for (cursor, count) in [("", 0), ("\u{0}", 0), ("語", 1), ("z".repeat(10_000), 1)] {
      expect anonymous().send(Server.paper.corrections(cursor)).notes.size == count
    }
  })
}
