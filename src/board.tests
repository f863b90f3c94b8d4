import test_tabs { BrowserTab, css }
import server/scenarios { becomes_true, kill, move_clock, start }
import ./main { play }
import ./newsroom {
  board_for, busy_day, enter, open_voting, publish, reword, start_today, today, todays_board, vote,
}
import ./paper

fn skipped_for(reasons: [(Limit, List<Int>)], votes_short: Int) -> Standing {
  :skipped(Explanation {
    reasons: reasons.map(((limit, slots)) => Reason { limit, slots }),
    votes_short,
  })
}

test "each story has a slot, or the slots of those that crowded it out" with scenarios {
  play(() => {
    board = board_for(busy_day().edie)
    expect board.voter_count == 4
    expect board.stories.map(it => (Text(it.details.headline), it.voters.size, it.standing)) == [
      ("Budget passes", 4, :selected(1)),
      ("Mayor resigns", 3, :selected(2)),
      ("Recount ordered", 3, skipped_for([(:topic, [1, 2])], 1)),
      ("Comet sighted", 2, :selected(3)),
      ("Cup final tonight", 2, skipped_for([(:source, [1, 3])], 1)),
      ("Museum reopens", 1, :selected(4)),
      (
        "Poll tightens",
        1,
        skipped_for([(:topic, [1, 2]), (:source, [1, 3]), (:page, [1, 2, 3, 4])], 2),
      ),
      ("Ferry fares rise", 0, skipped_for([(:page, [1, 2, 3, 4])], 1)),
    ]
  })
}

test "the earliest story wins a tie, even after an edit or a restart" with scenarios {
  play(() => {
    editor = start_today(Limits { slots: 1, per_topic: 1, per_source: 1 })
    first = enter(editor, "Zoo reopens", "Local", "Herald")
    kill()
    start([])
    second = enter(editor, "Airport closes", "Travel", "Post")
    reword(editor, first, details => { details.headline = "Zoo opens again" })
    open_voting(editor)
    for id in [second, copy first] { vote(editor, id) }
    lead = copy board_for(editor).stories[0]
    expect lead.id == first and lead.standing == :selected(1)
  })
}

test "the earliest story wins a tie, even if the clock is set back" with scenarios {
  is_restarted = each(true, false)
  play(() => {
    editor = start_today(Limits { slots: 2, per_topic: 3, per_source: 3 })
    headlines: List<Text> = ["Zoo reopens", "Mayor resigns", "Airport closes"]
    for headline in headlines {
      _ = enter(editor, headline, "Local", "Herald")
      if is_restarted { kill() }
      move_clock(-3h)
      if is_restarted { start([]) }
    }

    shown = copy board_for(editor).stories
    expect shown[2].entered_at < shown[1].entered_at < shown[0].entered_at
    expect shown.map(it => Text(it.details.headline)) == headlines
    open_voting(editor)
    publish(editor)
    expect editor.send(Server.paper.on_day(today)).page.stories().map(it => Text(it.headline))
      == headlines[..2]
  })
}

test "a source can't get round its limit by another spelling" with scenarios {
  play(() => {
    editor = start_today(Limits { slots: 4, per_topic: 4, per_source: 1 })
    _ = enter(editor, "Rates rise", "Economy", "Sky News")
    _ = enter(editor, "Rents fall", "Housing", "SKY\u{200b}news ")
    expect board_for(editor).stories[1].standing == skipped_for([(:source, [1])], 1)
  })
}

test "a source has one share, whichever keyboard it's typed on" with scenarios {
  (first, second) = each(
    ("Barron's", "Barron\u{2019}s"),
    ("Al-Ahram", "Al\u{2011}Ahram"),
    ("Milliyet", "MİLLİYET"),
    ("Το Βήμα", "ΤΟ ΒΗΜΑ"),
    ("AP", "AP\u{1}"),
    ("CNN", "CNN\u{2800}"),
  )
  play(() => {
    editor = start_today(Limits { slots: 4, per_topic: 4, per_source: 1 })
    _ = enter(editor, "Rates rise", "Economy", first)
    _ = enter(editor, "Rents fall", "Housing", second)
    expect board_for(editor).stories[1].standing == skipped_for([(:source, [1])], 1)
  })
}

// ## Through the page

// `position` counts from 1, down the list as it's shown.
fn texts_in_row(tab: BrowserTab, position: Int, selector: Str) -> List<Text> {
  tab.texts(css(".story:nth-child({position}) {selector}"))
}

test "the board shows the page, and explains each story that isn't on it"
    with scenarios, test_tabs {
  play(() => {
    tab = busy_day().bo.open_tab(todays_board)
    expect tab.is_visible("4 people have voted so far. You've backed 5 stories.")
    expect tab.texts(css(".tally")) == ["4", "3", "3", "2", "2", "1", "1", "0"]
    expect tab.texts(css(".story > .slot")) == ["1", "2", "", "3", "", "4", "", ""]
    expect tab.texts(css(".miniature a"))
      == ["Budget passes", "Mayor resigns", "Comet sighted", "Museum reopens"]
    expect tab.is_visible("4 of 4 slots") and tab.count(css(".vacancy")) == 0

    expect texts_in_row(tab, 3, ".reason p")
      == ["The topic Politics is at its limit. Its 2 slots went to:"]
    expect texts_in_row(tab, 3, ".rivals li > :last-child")
      == ["Budget passes 4 votes", "Mayor resigns 3 votes, and entered earlier"]
    expect texts_in_row(tab, 5, ".reason p")
      == ["The source Wire is at its limit. Its 2 slots went to:"]
    expect texts_in_row(tab, 5, ".rivals a") == ["Budget passes", "Comet sighted"]
    expect texts_in_row(tab, 5, ".rivals .slot") == ["1", "3"]
    expect texts_in_row(tab, 7, ".reason").size == 3
    expect texts_in_row(tab, 7, ".shortfall") == ["As things stand, it needs 2 more votes to run."]

    expect texts_in_row(tab, 8, ".reason p") == ["The page is full. Its 4 slots went to:"]
    tab.click(css(".story:nth-child(8) summary", text: "The stories in slots 1, 2, and 3"))
    expect texts_in_row(tab, 8, ".rivals a") == tab.texts(css(".miniature a"))

    tab.hover(css(".story:nth-child(5)"))
    expect tab.texts(css(".marked a")) == ["Budget passes", "Comet sighted"]
  })
}

test "the balance counts only the selected stories, each against its own limit"
    with scenarios, test_tabs {
  play(() => {
    editor = start_today(Limits { slots: 5, per_topic: 2, per_source: 3 })
    for (headline, topic) in [("A", "World"), ("B", "Sport"), ("C", "World"), ("D", "World")] {
      _ = enter(editor, headline, topic, if headline == "B" { "Post" } else { "Wire" })
    }

    tab = editor.open_tab(todays_board)
    expect tab.is_visible("Taken in the order entered, the stories so far would fill 3 of 5 slots.")
    expect tab.count(css(".explanation")) == 0
    open_voting(editor)
    expect becomes_true(2s, () => tab.is_visible("3 of 5 slots"))
    expect tab.is_visible("2 slots are empty, since no other story fits the limits.")
    expect tab.texts(css(".shares .name")) == ["World", "Sport", "Wire", "Post"]
    expect tab.texts(css(".shares .number")) == ["2 of 2", "1 of 2", "2 of 3", "1 of 3"]
    expect tab.count(css(".pips span")) == 10 and tab.count(css(".pips .taken")) == 6
    expect tab.texts(css(".full .name")) == ["World"]
  })
}

test "one vote changes the page on everyone's screen, but not the order of entry"
    with scenarios, test_tabs {
  play(() => {
    team = busy_day()
    (editor, ann) = (team.edie.open_tab(todays_board), team.ann.open_tab(todays_board))
    editor.click("As entered")
    editor.click("Vote for Recount ordered")
    expect editor.texts(css(".tally")) == ["0", "1", "1", "3", "2", "4", "4", "2"]

    // Recount now ties with Budget, and was entered before it.
    page: List<Text> = ["Recount ordered", "Budget passes", "Comet sighted", "Museum reopens"]
    expect becomes_true(2s, () => ann.texts(css(".miniature a")) == page)
    expect texts_in_row(ann, 3, "h3") == ["Mayor resigns"]
    expect texts_in_row(ann, 3, ".rivals a") == ["Recount ordered", "Budget passes"]
  })
}

test "topics take the six colors in order of entry, and the address keeps that order"
    with scenarios, test_tabs {
  play(() => {
    (edie, letters) = (start_today(), ["A", "B", "C", "D", "E", "F", "G"])
    ids = letters.map(letter => enter(edie, "Story {letter}", "Topic {letter}", "Wire"))
    open_voting(edie)
    for position in [6, 2] { vote(edie, ids[position]) }
    tab = edie.open_tab(todays_board)
    expect tab.texts(css(".story h3"))[..3] == ["Story C", "Story G", "Story A"]
    expect [1, 2, 3, 4, 5, 6].map(hue => tab.texts(css(".story .hue-{hue}")).sorted().join(", "))
      == ["Topic A, Topic G", "Topic B", "Topic C", "Topic D", "Topic E", "Topic F"]

    tab.click("As entered")
    expect tab.address() == "{todays_board}?order=entry"
    tab.reload()
    expect tab.texts(css(".story h3")) == letters.map(letter => "Story {letter}")
  })
}

test "the longest text fits a phone, on the board and on the front page" with scenarios, test_tabs {
  set_time_limit(2m)
  play(() => {
    editor = start_today(Limits { slots: 30, per_topic: 1, per_source: 30 })
    for letter in ["W", "M"] {
      _ = enter(editor, letter.repeat(160), "W".repeat(40), "M".repeat(40))
    }

    open_voting(editor)
    tab = editor.open_tab(todays_board)
    tab.resize(360, 800)
    expect tab.count(css(".explanation")) == 1 and not tab.overflows_horizontally(css("html"))
    publish(editor)
    for address in ["/", "/archive", "/desk"] {
      tab.visit(address)
      expect not tab.overflows_horizontally(css("html"))
    }
  })
}
