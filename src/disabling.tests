// What becomes of someone's votes when they're disabled.
import calls { Seen }
import tasks
import test_tabs { css, open_tab }
import time { Date }
import server/scenarios { TestClient, becomes_true, kill, start, wait }
import ./account { signed_in }
import ./board { Explanation, Reason }
import ./earlier_releases { disable_as_before }
import ./editions
import ./main { play }
import ./newsroom {
  board_for, curator, enter, march, open_voting, publish, published_headlines, reword, seen_story,
  start_today, story, story_id, today, todays_board, usual_limits, vote,
}
import ./people { account_id, disable, enable }
import ./publishing
import ./records { Limits }
import ./stories { SeenStory }
import ./votes

// Mal's votes decide the page, which is "Buy gold now" and then "Cup final". Returns Edie.
fn swayed_by_mal() -> TestClient {
  edie = start_today(Limits { slots: 2, per_topic: 1, per_source: 1 })
  (ann, bo, mal) = (curator("Ann"), curator("Bo"), curator("Mal"))
  open_voting(edie)
  vote(ann, enter(ann, "Rates rise", "Economy", "AP"))
  gold = enter(mal, "Buy gold now", "Economy", "Blog")
  vote(bo, gold)
  vote(mal, gold)
  vote(mal, enter(bo, "Cup final", "Sport", "Post"))
  edie
}

// Today's headlines in order of support, each with its voters.
fn tally(person: TestClient) -> List<Text> {
  board_for(person).stories.map(it => "{it.details.headline}: {it.voters.join(", ")}")
}

// Whose votes the day's board says were withdrawn.
fn notices(person: TestClient, day: Date = today) -> List<Text> {
  person.send(Server.board.show(day)).withdrawals.map(it => it.voter)
}

const with_mal: List<Text> = ["Buy gold now: Bo, Mal", "Rates rise: Ann", "Cup final: Mal"]
const without_mal: List<Text> = ["Rates rise: Ann", "Buy gold now: Bo", "Cup final: "]

test "the page follows the votes that remain once a curator is disabled" with scenarios {
  play(() => {
    edie = swayed_by_mal()
    expect tally(edie) == with_mal
    as_it_was = Seen.of(edie.send(Server.publishing.preview(today)))
    disable(edie, "Mal")
    expect tally(edie) == without_mal

    board = board_for(edie)
    behind_rates = Explanation { reasons: [Reason { limit: :topic, slots: [1] }], votes_short: 1 }
    expect board.stories.map(it => it.standing)
      == [:selected(1), :skipped(behind_rates), :selected(2)]
    expect board.voter_count == 2 and board.stories[1].author == "Mal"
    expect notices(edie) == ["Mal"]
    expect edie.send(Server.publishing.publish(as_it_was)) fails e and e.code == "changed_elsewhere"
  })
}

test "a story that loses its last vote stays locked, but can be removed" with scenarios {
  play(() => {
    edie = swayed_by_mal()
    disable(edie, "Mal")
    (cup, gold) = (story_id(edie, "Cup final"), story_id(edie, "Buy gold now"))
    expect reword(edie, cup, details => { details.topic = "Culture" }) fails e
      and e.message.contains("its topic and source are locked")
    edie.send(Server.stories.remove(seen_story(edie, cup)))
    expect edie.send(Server.stories.remove(seen_story(edie, gold))) fails e
      and e.message == "Someone has voted for this story, so it can't be removed."
  })
}

test "enabling someone brings no vote back, but they may vote again" with scenarios {
  play(() => {
    edie = swayed_by_mal()
    disable(edie, "Mal")
    mal = enable(edie, "Mal")
    expect tally(edie) == without_mal
    vote(mal, story_id(mal, "Buy gold now"))
    expect tally(edie) == ["Buy gold now: Bo, Mal", "Rates rise: Ann", "Cup final: "]
    expect notices(edie) == ["Mal"]
    kill()
    start([])
    expect notices(edie) == ["Mal"]
  })
}

test "curators are told of each withdrawal, even once it's published, and visitors aren't"
    with scenarios, test_tabs {
  play(() => {
    (edie, ann) = (swayed_by_mal(), signed_in("ann"))
    tab = ann.open_tab(todays_board)
    expect tab.count(css(".withdrawals")) == 0
    disable(edie, "Mal")
    expect becomes_true(10s, () => tab.count(css(".withdrawals li")) == 1)
    expect tab.is_visible("2 people have voted so far. You've backed 1 story.")

    wait(1m)
    disable(edie, "Bo")
    mal = enable(edie, "Mal")
    vote(mal, story_id(mal, "Cup final"))
    wait(1m)
    disable(edie, "Mal")
    publish(edie)
    wait(1m)
    tab.reload()
    said = "votes were withdrawn when their account was disabled on March 1, 2027 at"
    expect tab.texts(css(".withdrawals li"))
      == ["Mal's {said} 9:00 AM.", "Bo's {said} 9:01 AM.", "Mal's {said} 9:02 AM."]

    visitor = open_tab("/", browser: "visitor")
    expect visitor.texts(css("article h2")) == ["Rates rise", "Cup final"]
    expect not visitor.screen().contains("withdrawn") and not visitor.screen().contains("Mal")
  })
}

test "an editor is asked before disabling someone, and told that their votes will go"
    with scenarios, test_tabs {
  play(() => {
    edie = swayed_by_mal()
    tab = edie.open_tab("/people")
    for (answer, expected) in [("Cancel", with_mal), ("Disable account", without_mal)] {
      tab.click("Change mal@example.com")
      tab.click("Disable")
      expect tab.is_visible("Disable Mal?")
      expect tab.has_text(css("dialog"), "Their votes will be withdrawn")
      tab.click(answer)
      expect tally(edie) == expected
    }

    tab.click("Change mal@example.com")
    tab.click("Enable")
    expect tab.texts(css("tbody .status")).all(it => it == "Active")
  })
}

test "a published edition keeps a disabled curator's votes, and every other loses them"
    with scenarios {
  play(() => {
    (edie, mal) = (swayed_by_mal(), signed_in("mal"))
    publish(edie)
    for day in [march(2), march(3)] {
      edie.send(Server.editions.start(day, usual_limits))
      open_voting(edie, day: day)
      enter_and_back(mal, day, "Buy silver now")
    }

    disable(edie, "Mal")
    expect tally(edie) == with_mal and notices(edie).is_empty()
    expect published_headlines() == ["Buy gold now", "Cup final"]
    for day in [march(2), march(3)] {
      expect edie.send(Server.board.show(day)).stories.map(it => it.voters.size) == [0]
      expect notices(edie, day: day) == ["Mal"]
    }
  })
}

test "every vote stays if a curator tries to disable a voter, or someone else is disabled"
    with scenarios {
  play(() => {
    (edie, ann, _) = (swayed_by_mal(), signed_in("ann"), curator("Cy"))
    expect disable(ann, "Mal") fails e and e.kind is :forbidden
    disable(edie, "Cy")
    _ = enable(edie, "Mal")
    expect tally(edie) == with_mal and notices(edie).is_empty()
  })
}

test "someone whom an earlier release disabled keeps their votes, until they're disabled again"
    with scenarios {
  play(() => {
    (edie, mal, _) = (swayed_by_mal(), signed_in("mal"), curator("Cy"))
    disable_as_before("Mal")
    expect board_for(mal) fails e and e.kind is :signed_out
    disable(edie, "Cy")
    if each(true, false) { _ = enable(edie, "Mal") }
    expect tally(edie) == with_mal and notices(edie).is_empty()
    disable(edie, "Mal")
    expect tally(edie) == without_mal and notices(edie) == ["Mal"]
  })
}

test "a vote that races its voter's being disabled doesn't stay" with scenarios {
  play(() => {
    (edie, mal) = (swayed_by_mal(), signed_in("mal"))
    voting = Server.votes.cast(seen_story(mal, story_id(mal, "Rates rise")))
    disabling = Server.people.set_disabled(account_id("Mal"), true)
    simulate(only: [], () => {
      _ = tasks.map_index(2, i => {
        if i == 0 { mal.post_call(voting) } else { edie.post_call(disabling) }
      })

      expect tally(edie) == without_mal
    })
  })
}

test "someone is disabled and loses their votes, or neither, if the server or its disk fails"
    with scenarios {
  set_time_limit(3m)
  play(() => {
    edie = swayed_by_mal()
    mal_id = account_id("Mal")
    _ = simulate(() => edie.post_call(Server.people.set_disabled(mal_id, true)))
    is_disabled = edie.send(Server.people.list()).any(it => it.id == mal_id and it.is_disabled)
    expect tally(edie) == if is_disabled { without_mal } else { with_mal }
    expect notices(edie).size == Int(is_disabled)
  })
}

fn enter_and_back(author: TestClient, day: Date, headline: Str) {
  details = story(headline, "Economy", "Blog")
  id = author.send(Server.stories.add(day, details))
  author.send(Server.votes.cast(Seen.of(SeenStory { day, id, details })))
}

test "one person can't use up an edition's stories for good" with scenarios {
  set_time_limit(3m)
  play(() => {
    (edie, mal) = (start_today(), curator("Mal"))
    open_voting(edie)
    for number in 0..200 { enter_and_back(mal, today, "Buy gold {number}") }
    disable(edie, "Mal")
    expect enter(edie, "Rates rise", "Economy", "AP") fails e and e.kind is :invalid
    edie.send(Server.stories.remove(seen_story(edie, story_id(edie, "Buy gold 199"))))
    _ = enter(edie, "Rates rise", "Economy", "AP")
    expect board_for(edie).voter_count == 0
  })
}
