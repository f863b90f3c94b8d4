// Disputing a story before it's published.
import test_tabs { css }
import server/scenarios { anonymous, becomes_true, kill, start, wait }
import ./board { Explanation, Reason }
import ./main { play }
import ./newsroom {
  Team, board_for, dispute, enter, lift_dispute, mayor_day, on_board, publish, remedies_of, reword,
  second_editor, seen_story, start_today, story_id, today, todays_board, todays_page, version_of,
  vote,
}
import ./records { Grounds }
import ./remedies
import ./stories
import ./votes

with scenarios, test_tabs

test "only an editor disputes a story or lifts that, and a dispute needs a reason" {
  play(() => {
    Team { edie, ann, .. } = mayor_day()
    expect dispute(ann, "Mayor arrested", "Police deny it") fails e and e.kind is :forbidden
    seen = version_of(ann, "Mayor arrested")
    expect anonymous().send(Server.remedies.dispute(seen, "Untrue")) fails e
      and e.kind is :signed_out
    expect dispute(edie, "Mayor arrested", "\u{200b}\u{2800}") fails e
      and e.message == "Enter a reason."
    expect remedies_of(ann, "Mayor arrested").is_empty()

    dispute(edie, "Mayor arrested", "語".repeat(300))
    expect lift_dispute(ann, "Mayor arrested") fails e and e.kind is :forbidden
    expect on_board(ann, "Mayor arrested").history.status == :disputed
  })
}

expect Grounds.of(each("", " \n", "a".repeat(301))) is none

test "a dispute changes no slot and survives an edit, and the votes still fill the page" {
  play(() => {
    Team { edie, ann, bo, cy } = mayor_day()
    before = board_for(ann).stories.map(it => (it.id, it.voters, it.as_first_voted, it.standing))
    dispute(edie, "Mayor arrested", "Police deny it")
    expect board_for(ann).stories.map(it => (it.id, it.voters, it.as_first_voted, it.standing))
      == before
    expect on_board(ann, "Mayor arrested").standing == :selected(1)
    expect on_board(ann, "Budget passes").standing
      == :skipped(Explanation { reasons: [Reason { limit: :topic, slots: [1] }], votes_short: 2 })

    mayor = story_id(ann, "Mayor arrested")
    reword(ann, mayor, details => { details.summary = "So a neighbor says." })
    expect on_board(ann, "Mayor arrested").history.status == :disputed

    for voter in [bo, cy] { voter.send(Server.votes.take_back(today, mayor)) }
    publish(edie)
    page = todays_page()
    expect page.stories().map(it => Text(it.headline))
      == ["Budget passes", "Rates rise", "Cup final"]
    expect page.withheld == 0 and on_board(ann, "Mayor arrested").history.status == :disputed
  })
}

test "any editor lifts a dispute, and the board keeps each step, even after a crash" {
  play(() => {
    (Team { edie, ann, .. }, ed) = (mayor_day(), second_editor())
    expect lift_dispute(ed, "Cup final") fails e and e.message == "This story isn't disputed."
    dispute(edie, "Cup final", "It was postponed")
    expect dispute(ed, "Cup final", "Me too") fails e
      and e.message == "This story is already disputed."
    lift_dispute(ed, "Cup final")
    expect on_board(ann, "Cup final").history.status is none
    dispute(ed, "Cup final", "Postponed again")
    kill()
    start([])
    expect remedies_of(ann, "Cup final") == [
      ("Edie", :disputed("It was postponed")),
      ("Ed", :lifted),
      ("Ed", :disputed("Postponed again")),
    ]
  })
}

test "a disputed story is locked only by a vote, and can be removed while it has none" {
  play(() => {
    Team { edie, ann, bo, .. } = mayor_day()
    comet = story_id(ann, "Comet sighted")
    (voting, removing) = (seen_story(bo, comet), seen_story(ann, comet))
    dispute(edie, "Comet sighted", "It was a plane")
    expect on_board(ann, "Comet sighted").as_first_voted is none
    bo.send(Server.votes.cast(voting))
    expect on_board(ann, "Comet sighted").history.status == :disputed
    bo.send(Server.votes.take_back(today, comet))
    ann.send(Server.stories.remove(removing))
    _ = enter(ann, "Comet sighted", "Science", "Post")
    expect remedies_of(ann, "Comet sighted").is_empty()
  })
}

test "a story can be disputed before voting opens" {
  play(() => {
    edie = start_today()
    _ = enter(edie, "Rates rise", "Economy", "Post")
    dispute(edie, "Rates rise", "They fell")
    expect on_board(edie, "Rates rise").history.status == :disputed
  })
}

test "a dispute or its lifting is refused if the story or its remedies have changed" {
  play(() => {
    (Team { edie, ann, .. }, ed) = (mayor_day(), second_editor())
    is_lifting = each(false, true)
    if is_lifting { dispute(ed, "Cup final", "It was postponed") }
    seen = version_of(edie, "Cup final")
    call = if is_lifting {
      Server.remedies.lift_dispute(seen)
    } else {
      Server.remedies.dispute(seen, "Untrue")
    }

    match each("vote", "edit", "there and back") {
      "vote" => {
        vote(ann, seen.value.id)
        return edie.send(call)
      }
      "edit" => reword(ann, seen.value.id, details => { details.summary = "It's on." })
      else => {
        if is_lifting { lift_dispute(ed, "Cup final") }
        dispute(ed, "Cup final", "It was postponed")
        if not is_lifting { lift_dispute(ed, "Cup final") }
      }
    }

    expect edie.send(call) fails e and e.code == "changed_elsewhere"
  })
}

// ## Through the page

test "an editor disputes a story on the board, and its voters are asked to think again" {
  play(() => {
    team = mayor_day()
    (edie, bo, cy) = (
      team.edie.open_tab(todays_board),
      team.bo.open_tab(todays_board),
      team.cy.open_tab(todays_board),
    )
    expect not bo.is_visible("Dispute Cup final")
    edie.click("Dispute Cup final")
    expect edie.is_visible("Curators will read this, with your name. Visitors won't.")
    for reason in [" ", "a".repeat(301)] {
      edie.type("Reason", reason)
      edie.click("Dispute story")
      expect edie.is_visible("Enter a reason of up to 300 characters.")
    }

    edie.type("Reason", "It was postponed")
    edie.click("Dispute story")
    disputed: List<Text> = ["Edie disputed this on March 1, 2027 at 9:00 AM.", "It was postponed"]
    expect becomes_true(5s, () => [bo, cy].all(tab => tab.texts(css(".remedies li p")) == disputed))
    expect bo.has_text(css(".outcome"), "You voted for this story. Please think again.")
    expect not cy.screen().contains("think again") and not cy.is_visible("Lift the dispute")
    expect cy.texts(css(".story .remedy-status")) == ["Disputed"]

    wait(1m)
    second_editor().open_tab(todays_board).click("Lift the dispute of Cup final")
    expect becomes_true(5s, () => bo.count(css(".remedy-status")) == 0)
    expect bo.texts(css(".remedies p"))
      == disputed + ["Ed lifted the dispute on March 1, 2027 at 9:01 AM."]
  })
}

test "a dispute is refused from a form that was opened before the story was edited" {
  play(() => {
    Team { edie, ann, .. } = mayor_day()
    tab = edie.open_tab(todays_board)
    tab.click("Dispute Cup final")
    tab.type("Reason", "It was postponed")
    reword(ann, story_id(ann, "Cup final"), details => { details.summary = "It's postponed." })
    wait(2s)
    tab.click("Dispute story")
    expect tab.has_text(css("dialog"), "have changed since you saw them")
    expect remedies_of(edie, "Cup final").is_empty()
  })
}
