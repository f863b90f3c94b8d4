// What becomes of a story that's still disputed when its edition is published.
import calls { Seen }
import tasks
import test_tabs { css, open_tab }
import server/scenarios { anonymous, becomes_true }
import ./main { play }
import ./newsroom {
  Team, dispute, lift_dispute, mayor_day, on_board, publish, remedies_of, second_editor,
  sent_to_visitors, story_id, today, todays_board, version_of,
}
import ./paper
import ./publishing
import ./remedies
import ./votes

with scenarios, test_tabs

test "a disputed story is withheld for good, and visitors get only the count" {
  play(() => {
    edie = mayor_day().edie
    dispute(edie, "Mayor arrested", "Police deny it")
    publish(edie)

    visitor = open_tab("/", browser: "visitor")
    expect visitor.texts(css("article h2")) == ["Rates rise", "Cup final"]
    expect visitor.is_visible("2 stories · 2 topics · 2 sources")
    expect visitor.is_visible("An editor withheld 1 story.")
    secrets: [Str] = ["Mayor", "Politics", "Blog", "Police", "Budget", "Comet", "Edie"]
    expect sent_to_visitors(secrets + ["Rates"]) == ["Rates"]
    visitor.click("Archive")
    expect visitor.texts(css(".archived li")) == ["Rates rise", "Cup final"]
    expect visitor.count(css(".amended")) == 0
    visitor.click("Corrections")
    expect visitor.is_visible("There are no corrections or retractions here.")

    mayor = on_board(edie, "Mayor arrested")
    expect mayor.standing == :selected(1) and mayor.history.status == :withheld
    board = edie.open_tab(todays_board)
    expect board.texts(css(".story:first-child .remedy-status")) == ["Withheld"]
    expect board.texts(css(".miniature li:first-child .remedy-status")) == ["Withheld"]
    expect board.is_visible("What was selected") and not board.is_visible("What ran")
    expect board.count(css(".story:first-child button")) == 0
    expect lift_dispute(edie, "Mayor arrested") fails e and e.kind is :forbidden
    expect dispute(edie, "Cup final", "Too late") fails e and e.kind is :forbidden
  })
}

test "the preview shows what will be withheld, and the question names each story" {
  play(() => {
    edie = mayor_day().edie
    for headline in ["Cup final", "Comet sighted", "Mayor arrested"] {
      dispute(edie, headline, "Untrue")
    }

    tab = edie.open_tab("{todays_board}/preview")
    warning = "“Mayor arrested” and “Cup final” are disputed, and will be withheld for good."
    expect tab.texts(css("article h2")) == ["Rates rise"] and tab.is_visible(warning)
    expect tab.is_visible("An editor withheld 2 stories.")
    tab.click("Publish this page")
    expect tab.has_text(css("dialog"), "{warning} It leaves 2 slots empty.")
    tab.click("Cancel")

    dispute(edie, "Rates rise", "Untrue")
    expect becomes_true(5s, () => not tab.is_visible("Publish this page"))
    expect tab.has_text(css(".withholding"), "so this page can't be published.")
  })
}

test "a dispute stops an editor who hasn't seen it, but only if its story is selected" {
  play(() => {
    (edie, ed) = (mayor_day().edie, second_editor())
    publishing = Server.publishing.publish(Seen.of(edie.send(Server.publishing.preview(today))))
    if each(true, false) {
      dispute(ed, "Comet sighted", "It was a plane")
      return edie.send(publishing)
    }

    dispute(ed, "Cup final", "Untrue")
    expect edie.send(publishing) fails e and e.code == "changed_elsewhere"
    for headline in ["Mayor arrested", "Rates rise"] { dispute(edie, headline, "Untrue") }
    expect publish(edie) fails e
      and e.message == "Every selected story is disputed, so there's nothing to publish."

    page: List<Text> = ["Mayor arrested", "Rates rise", "Cup final"]
    for headline in page { lift_dispute(edie, headline) }
    publish(edie)
    visitor = open_tab("/", browser: "visitor")
    expect visitor.texts(css("article h2")) == page and not visitor.screen().contains("withheld")
    for headline in page {
      disputer = if headline == "Cup final" { "Ed" } else { "Edie" }
      expect remedies_of(edie, headline) == [(disputer, :disputed("Untrue")), ("Edie", :lifted)]
    }
  })
}

test "an editor doesn't withhold another story than the one that they were asked about" {
  play(() => {
    Team { edie, ann, cy, .. } = mayor_day()
    for headline in ["Mayor arrested", "Budget passes"] { dispute(edie, headline, "Untrue") }
    seen = edie.send(Server.publishing.preview(today))
    for voter in [ann, cy] {
      voter.send(Server.votes.take_back(today, story_id(edie, "Mayor arrested")))
    }

    expect edie.send(Server.publishing.preview(today)).page == seen.page
    expect edie.send(Server.publishing.publish(Seen.of(seen))) fails e
      and e.code == "changed_elsewhere"
  })
}

test "if a dispute races publishing, exactly one of them is saved" {
  play(() => {
    (edie, ed) = (mayor_day().edie, second_editor())
    disputing = Server.remedies.dispute(version_of(ed, "Cup final"), "Untrue")
    publishing = Server.publishing.publish(Seen.of(edie.send(Server.publishing.preview(today))))
    simulate(only: [], () => {
      replies = tasks.map_index(2, i => {
        if i == 0 { ed.post_call(disputing) } else { edie.post_call(publishing) }
      })

      is_disputed = replies[0].status() == 200
      expect is_disputed != (replies[1].status() == 200)
      expect remedies_of(edie, "Cup final").size == Int(is_disputed)
      expect anonymous().send(Server.paper.latest())?.page.withheld
        == if is_disputed { none } else { some(0) }
    })
  })
}
