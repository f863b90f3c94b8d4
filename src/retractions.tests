// Retracting a story that ran.
import tasks
import test_tabs { css, open_tab }
import server/scenarios { anonymous, wait }
import ./main { play }
import ./newsroom {
  Team, correct, correct_source, desk_lead, dispute, mayor_day, on_board, publish,
  published_mayor_day, remedies_of, retract, reword, second_editor, sent_to_visitors, story_id,
  todays_board, todays_page, version_of,
}
import ./remedies

with scenarios, test_tabs

test "a retracted story's place has only its notice, and the board has everything" {
  play(() => {
    Team { edie, ann, .. } = published_mayor_day()
    correct(edie, "Mayor arrested", "Mayor questioned", "Nobody was arrested")
    wait(1m)
    retract(edie, "Mayor arrested", "We couldn't confirm our lead story")

    visitor = open_tab("/", browser: "visitor")
    expect visitor.texts(css("article:first-child p")) == [
      "This story was retracted",
      "March 1, 2027 at 9:01 AM: We couldn't confirm our lead story",
    ]
    expect visitor.texts(css("article h2")) == ["Rates rise", "Cup final"]
    expect visitor.is_visible("2 stories · 2 topics · 2 sources")
    secrets: [Str] = ["Mayor", "arrested", "Politics", "Blog", "Budget", "Edie"]
    expect sent_to_visitors(secrets + ["confirm"]) == ["confirm"]

    visitor.click("Archive")
    expect visitor.texts(css(".archived li")) == ["Rates rise", "Cup final"]
    expect visitor.texts(css(".amended")) == ["1 retraction"]
    visitor.click("Corrections")
    expect visitor.texts(css(".listed-note h3")) == ["A story was retracted"]
    expect visitor.texts(css(".note"))
      == ["March 1, 2027 at 9:01 AM: We couldn't confirm our lead story"]
    expect ann.open_tab("/desk").is_visible("Rates rise")

    board = ann.open_tab(todays_board)
    expect board.texts(css(".story .remedy-status")) == ["Retracted"]
    expect board.texts(css(".story:first-child .remedies p")) == [
      "Edie corrected this on March 1, 2027 at 9:00 AM.",
      "Nobody was arrested",
      "New headline: Mayor questioned",
      "Edie retracted this on March 1, 2027 at 9:01 AM.",
      "We couldn't confirm our lead story",
    ]

    final = "This story has been retracted, which is final."
    expect correct(edie, "Mayor arrested", "Mayor free", "Oops") fails e and e.message == final
    expect retract(edie, "Mayor arrested", "Again") fails e and e.message == final

    // Visitors can't read this headline any more.
    correct(edie, "Cup final", "Mayor questioned", "Oops")
  })
}

test "a page that loses every story is still the home page" {
  play(() => {
    edie = published_mayor_day().edie
    for headline in ["Cup final", "Mayor arrested", "Rates rise"] {
      retract(edie, headline, "Untrue")
    }

    visitor = open_tab("/", browser: "visitor")
    expect visitor.is_visible("Monday, March 1, 2027")
    expect visitor.count(css(".retraction")) == 3 and visitor.count(css("article h2")) == 0
    expect visitor.is_visible("0 stories · 0 topics · 0 sources")
    visitor.click("Archive")
    expect visitor.is_visible("Monday, March 1, 2027") and visitor.count(css(".archived li")) == 0
    expect visitor.texts(css(".amended")) == ["3 retractions"] and desk_lead(edie) == ""
  })
}

test "a retraction is refused, and leaves no note, unless an editor makes it of a story that ran" {
  play(() => {
    Team { edie, ann, .. } = mayor_day()
    expect retract(edie, "Cup final", "Rain") fails e and e.kind is :forbidden
    dispute(edie, "Mayor arrested", "Police deny it")
    publish(edie)
    page = todays_page()
    expect retract(ann, "Cup final", "Rain") fails e and e.kind is :forbidden
    expect anonymous().send(Server.remedies.retract(version_of(ann, "Cup final"), "Rain")) fails e
      and e.kind is :signed_out
    for headline in ["Budget passes", "Mayor arrested"] {
      expect retract(edie, headline, "Untrue") fails e
        and e.message == "Only a story that ran can be corrected or retracted."
    }

    expect retract(edie, "Cup final", "\u{2800}") fails e and e.message == "Enter a reason."
    expect todays_page() == page and remedies_of(edie, "Cup final").is_empty()
  })
}

test "a retraction is refused if a note has come since the editor saw the story" {
  play(() => {
    (edie, ed) = (published_mayor_day().edie, second_editor())
    retracting = Server.remedies.retract(version_of(edie, "Cup final"), "Rain")
    correct(ed, "Cup final", "Cup final", "It went to penalties")
    expect edie.send(retracting) fails e and e.code == "changed_elsewhere"
    expect on_board(edie, "Cup final").history.status == :corrected
  })
}

test "if a correction races a retraction, exactly one of them is saved" {
  play(() => {
    (edie, ed) = (published_mayor_day().edie, second_editor())
    seen = version_of(edie, "Cup final")
    calls = [
      edie.new_call(Server.remedies.correct(seen, seen.value.details.words(), "A slip")),
      ed.new_call(Server.remedies.retract(seen, "Untrue")),
    ]

    simulate(only: [], () => {
      replies = tasks.map_index(2, i => calls[i].send())
      is_retracted = replies[1].status() == 200
      expect is_retracted != (replies[0].status() == 200)
      expect remedies_of(edie, "Cup final")
        == if is_retracted {
          [("Ed", :retracted("Untrue"))]
        } else {
          [("Edie", :corrected("A slip", []))]
        }

      expect (todays_page().places[2] is :retracted(_)) == is_retracted
    })
  })
}

test "a retraction is saved with its record or not at all, if the server or its disk fails" {
  set_time_limit(3m)
  play(() => {
    edie = published_mayor_day().edie
    retracting = Server.remedies.retract(version_of(edie, "Cup final"), "Untrue")
    same_call = edie.with_header("idempotency-key", "retract-cup")
    _ = simulate(() => same_call.post_call(retracting))
    expect remedies_of(edie, "Cup final").size == Int(todays_page().places[2] is :retracted(_))
    same_call.send(retracting)
    expect remedies_of(edie, "Cup final") == [("Edie", :retracted("Untrue"))]
  })
}

test "an editor is asked before retracting a story, and told who will read the reason" {
  play(() => {
    edie = published_mayor_day().edie
    correct(edie, "Mayor arrested", "Mayor questioned", "Nobody was arrested")
    tab = edie.open_tab(todays_board)
    for (answer, status) in [("Cancel", "Corrected"), ("Retract for good", "Retracted")] {
      tab.click("Retract Mayor arrested")
      expect tab.is_visible("Retract “Mayor questioned”?")
      expect ["This is final.", "Visitors will read this"].all(
        it => tab.has_text(css("dialog"), it)
      )
      tab.type("Reason", "We couldn't confirm it")
      tab.click(answer)
      expect tab.texts(css(".story .remedy-status")) == [status]
    }

    expect tab.count(css(".story:first-child button")) == 0
  })
}

test "the longest remedies fit a phone, on every screen" {
  set_time_limit(2m)
  play(() => {
    edie = mayor_day().edie
    (long, reason) = ("W".repeat(160), "M".repeat(300))
    reword(edie, story_id(edie, "Cup final"), details => { details.headline = long })
    dispute(edie, long, reason)
    tab = edie.open_tab("{todays_board}/preview")
    tab.resize(360, 800)
    tab.click("Publish this page")
    expect ["html", "dialog"].all(it => not tab.overflows_horizontally(css(it)))
    tab.click("Publish")

    correct(edie, "Rates rise", long, reason)
    correct_source(edie, "Rates rise", "W".repeat(40), reason)
    retract(edie, "Mayor arrested", reason)
    for address in ["/", "/archive", "/corrections", "/desk", todays_board] {
      tab.visit(address)
      expect tab.screen().contains(long) and not tab.overflows_horizontally(css("html"))
    }

    tab.click("Retract Rates rise")
    expect not tab.overflows_horizontally(css("dialog"))
  })
}
