// Correcting a story that ran.
import test_tabs { css, open_tab }
import server/scenarios { anonymous, kill, start, wait }
import ../share/story_text { Details, Words }
import ./main { play }
import ./newsroom {
  Team, correct, desk_lead, dispute, lift_dispute, mayor_day, on_board, publish,
  published_headlines, published_mayor_day, remedies_of, retract, second_editor, sent_to_visitors,
  story, todays_board, todays_page, version_of,
}
import ./remedies

with scenarios, test_tabs

test "visitors get only the new words, with each note, and the board keeps the old" {
  play(() => {
    Team { edie, ann, .. } = published_mayor_day()
    correct(edie, "Rates rise", "Rates hold", "We misread the decision")
    wait(1m)
    correct(edie, "Rates rise", "Rates hold", "The figures are for February")
    if each(false, true) {
      kill()
      start([])
    }

    visitor = open_tab("/", browser: "visitor")
    expect visitor.texts(css("article h2")) == ["Mayor arrested", "Rates hold", "Cup final"]
    expect visitor.texts(css("article:nth-child(2) .note")) == [
      "Correction, March 1, 2027 at 9:00 AM: We misread the decision",
      "Correction, March 1, 2027 at 9:01 AM: The figures are for February",
    ]
    expect visitor.count(css(".note")) == 2
    expect sent_to_visitors(["Rates rise", "Edie", "Rates hold"]) == ["Rates hold"]

    visitor.click("Archive")
    expect visitor.texts(css(".archived li")) == ["Mayor arrested", "Rates hold", "Cup final"]
    expect visitor.texts(css(".amended")) == ["2 corrections"]
    visitor.click("Corrections")
    expect visitor.texts(css(".note bdi"))
      == ["The figures are for February", "We misread the decision"]
    expect visitor.texts(css(".listed-note h3")) == ["Rates hold", "Rates hold"]

    board = ann.open_tab(todays_board)
    expect board.texts(css(".story:nth-child(3) h3")) == ["Rates rise"]
    expect board.texts(css(".story:nth-child(3) .tally")) == ["2"]
    expect board.texts(css(".story:nth-child(3) .remedies p")) == [
      "Edie corrected this on March 1, 2027 at 9:00 AM.",
      "We misread the decision",
      "New headline: Rates hold",
      "Edie corrected this on March 1, 2027 at 9:01 AM.",
      "The figures are for February",
    ]
  })
}

test "a correction is refused, and leaves no note, unless an editor makes it of a story that ran" {
  play(() => {
    Team { edie, ann, .. } = mayor_day()
    expect correct(edie, "Cup final", "Cup off", "Rain") fails e and e.kind is :forbidden
    publish(edie)
    (page, seen) = (todays_page(), version_of(ann, "Cup final"))
    expect correct(ann, "Cup final", "Cup off", "Rain") fails e and e.kind is :forbidden
    expect anonymous()
        .send(Server.remedies.correct(seen, seen.value.details.words(), "Rain")) fails e
      and e.kind is :signed_out
    expect correct(edie, "Budget passes", "Budget fails", "It failed") fails e
      and e.message == "Only a story that ran can be corrected or retracted."
    expect correct(edie, "Cup final", "RATES RISE", "Rain") fails e
      and e.message == "Another story on that page has this headline."
    expect correct(edie, "Cup final", "\u{2800}", "Rain") fails e
      and e.message == "Enter a headline."
    expect correct(edie, "Cup final", "Cup off", "\u{2800}") fails e
      and e.message == "Enter a reason."
    expect todays_page() == page and remedies_of(edie, "Cup final").is_empty()
  })
}

test "a new headline is compared with those that visitors can read now" {
  play(() => {
    edie = published_mayor_day().edie
    correct(edie, "Rates rise", "Rates hold", "We misread it")
    expect correct(edie, "Cup final", "rates  hold", "Oops") fails e and e.kind is :invalid
    correct(edie, "Rates rise", "RATES HOLD", "Louder")
    correct(edie, "Cup final", "Rates rise", "Oops")
    correct(edie, "Mayor arrested", "Budget passes", "Oops")
    correct(edie, "Rates rise", "Rates fall", "We misread it again")
    expect published_headlines() == ["Budget passes", "Rates fall", "Rates rise"]
  })
}

test "a correction goes to its own story after a withheld one, which can't be corrected" {
  play(() => {
    edie = mayor_day().edie
    for headline in ["Mayor arrested", "Rates rise"] { dispute(edie, headline, "Untrue") }
    lift_dispute(edie, "Rates rise")
    publish(edie)
    expect correct(edie, "Mayor arrested", "Mayor free", "Untrue") fails e and e.kind is :forbidden
    correct(edie, "Rates rise", "Rates hold", "We misread it")
    expect published_headlines() == ["Rates hold", "Cup final"] and desk_lead(edie) == "Rates hold"
    expect remedies_of(edie, "Rates rise").size == 3 and remedies_of(edie, "Cup final").is_empty()
  })
}

test "a correction is refused if another has come since the editor saw the story" {
  play(() => {
    (edie, ed) = (published_mayor_day().edie, second_editor())
    seen = version_of(edie, "Cup final")
    correct(ed, "Cup final", "Cup final", "It went to penalties")
    expect edie.send(Server.remedies.correct(seen, seen.value.details.words(), "Rain")) fails e
      and e.code == "changed_elsewhere"
    expect remedies_of(edie, "Cup final") == [("Ed", :corrected("It went to penalties", []))]
  })
}

test "a story takes 20 corrections, and can still be retracted" {
  play(() => {
    edie = published_mayor_day().edie
    for number in 1..=20 {
      correct(edie, "Cup final", "Cup final {number}", "Slip {number}")
    }

    expect correct(edie, "Cup final", "Cup final 21", "Slip 21") fails e
      and e.message == "This story has had 20 corrections, which is all it can take."
    expect published_headlines()[2] == "Cup final 20"
    expect on_board(edie, "Cup final").history.offers == [:retract]
    retract(edie, "Cup final", "We give up")
    expect published_headlines() == ["Mayor arrested", "Rates rise"]
  })
}

// ## Through the page

test "an editor corrects a story's words, and the next form begins with those" {
  play(() => {
    tab = published_mayor_day().edie.open_tab(todays_board)
    expect not tab.is_visible("Correct Budget passes") and not tab.is_visible("Dispute")
    tab.click("Correct Cup final")
    expect tab.has_text(css("dialog"), "Visitors will read this, with its time but not your name.")
    tab.type("Reason", "We had the wrong match")
    tab.type("Link (optional)", "javascript:alert(1)")
    tab.click("Publish correction")
    expect tab.is_visible("Enter a web address that begins with https://.")
    tab.type("Link (optional)", "https://example.com/cup")
    tab.type("Headline", "RATES RISE")
    tab.click("Publish correction")
    expect tab.is_visible("Another story on that page has this headline.")
    tab.type("Headline", "Cup replay")
    tab.type("Summary (optional)", "It's on Friday.")
    tab.click("Publish correction")
    replay = Details {
      ..story("Cup replay", "Sport", "Post"),
      summary: "It's on Friday.",
      link: "https://example.com/cup",
    }

    expect todays_page().stories()[2] == replay

    tab.click("Correct Cup final")
    tab.type("Link (optional)", "")
    tab.type("Reason", "The link is dead")
    tab.click("Publish correction")
    expect todays_page().stories()[2] == Details { ..replay, link: none }
    expect tab.texts(css(".new-words")) == [
      "New headline: Cup replay", "New summary: It's on Friday.",
      "New link: https://example.com/cup", "The link was removed.",
    ]

    tab.visit("{todays_board}/preview")
    expect tab.texts(css("article h2")) == ["Mayor arrested", "Rates rise", "Cup replay"]
  })
}

test "a summary can be added and removed, and the archive counts that beside a retraction" {
  play(() => {
    edie = published_mayor_day().edie
    tab = edie.open_tab(todays_board)
    for summary in ["On Friday.", ""] {
      tab.click("Correct Cup final")
      tab.type("Summary (optional)", summary)
      tab.type("Reason", "A slip")
      tab.click("Publish correction")
    }

    expect tab.texts(css(".new-words")) == ["New summary: On Friday.", "The summary was removed."]
    retract(edie, "Mayor arrested", "Untrue")
    visitor = open_tab("/archive", browser: "visitor")
    expect visitor.texts(css(".amended")) == ["2 corrections · 1 retraction"]
    visitor.visit("/")
    expect visitor.texts(css(".dateline span")) == ["2 stories · 2 topics · 2 sources"]
  })
}

test "a form that was opened before another editor's note is refused, until it's opened again" {
  play(() => {
    (edie, ed) = (published_mayor_day().edie, second_editor())
    (open, send) =
      each(("Correct Cup final", "Publish correction"), ("Retract Cup final", "Retract for good"))
    tab = edie.open_tab(todays_board)
    tab.click(open)
    tab.type("Reason", "Rain")
    correct(ed, "Cup final", "Cup final", "It went to penalties")
    for _ in 0..2 {
      wait(2s)
      tab.click(send)
      expect tab.has_text(css("dialog"), "have changed since you saw them")
    }

    expect remedies_of(edie, "Cup final").size == 1
    tab.click("Cancel")
    tab.click(open)
    tab.type("Reason", "Rain")
    tab.click(send)
    expect remedies_of(edie, "Cup final").size == 2
  })
}

test "a link that isn't a web address is refused by the server too" {
  play(() => {
    edie = published_mayor_day().edie
    seen = version_of(edie, "Cup final")
    words = Words { ..seen.value.details.words(), link: "https://example.com" }
    call = Server.remedies.correct(seen, words, "A new link")
    forged = call.body.replace("https://example.com", "javascript:alert(1)")
    expect edie.post(call.path, forged).status() == 400
    expect remedies_of(edie, "Cup final").is_empty()
    expect edie.post(call.path, call.body).status() == 200
  })
}
