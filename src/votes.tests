import calls { Edit }
import tasks
import test_tabs { BrowserTab, css }
import server/scenarios { anonymous, becomes_true, kill, start, wait }
import ../share/story_text { Details }
import ./main { play }
import ./newsroom {
  board_for, curator, enter, march, open_voting, reword, seen_story, start_today, story, today,
  todays_board, usual_limits, vote,
}
import ./editions

const locked = "Someone has voted for this story, so its topic and source are locked."

test "a curator has one vote for each story, and can take back only their own" with scenarios {
  play(() => {
    (editor, ann, bo) = (start_today(), curator("Ann"), curator("Bo"))
    id = enter(ann, "Rates rise", "Economy", "Post")
    expect vote(ann, id) fails e and e.message == "Voting hasn't opened yet."
    open_voting(editor)
    expect anonymous().send(Server.votes.cast(seen_story(ann, id))) fails e
      and e.kind is :signed_out

    for voter in [copy bo, copy ann, copy ann] { vote(voter, id) }
    editor.send(Server.votes.take_back(today, id))
    expect board_for(editor).stories[0].voters == ["Ann", "Bo"]
    ann.send(Server.votes.take_back(today, id))
    expect board_for(editor).stories[0].voters == ["Bo"]
    expect board_for(bo).stories[0].has_my_vote and not board_for(ann).stories[0].has_my_vote
  })
}

test "the first vote locks the topic and the source, even if it's taken back" with scenarios {
  play(() => {
    (editor, ann, bo) = (start_today(), curator("Ann"), curator("Bo"))
    id = enter(ann, "Rates rise", "Economy", "Post")
    open_voting(editor)
    reword(ann, id, details => { details.topic = "Business" })
    vote(bo, id)
    if each(true, false) { bo.send(Server.votes.take_back(today, id)) }
    for person in [copy ann, editor] {
      expect reword(person, id, details => { details.topic = "World" }) fails e
        and e.message == locked
      expect reword(person, id, details => { details.source = "Wire" }) fails e
        and e.message == locked
    }

    expect board_for(ann).stories[0].details == story("Rates rise", "Business", "Post")
  })
}

test "another spelling of a locked topic or source isn't a change to it" with scenarios {
  play(() => {
    editor = start_today()
    id = enter(editor, "Rates rise", "Economy", "Sky News")
    if each(true, false) { _ = enter(editor, "Rents fall", "Economy", "Sky News") }
    open_voting(editor)
    vote(editor, id)
    reword(editor, id, details => { details = story("Rates soar", "economy", "SKY NEWS") })
    expect seen_story(editor, id).value.details == story("Rates soar", "Economy", "Sky News")
  })
}

test "nobody can remove a story while it has a vote" with scenarios {
  play(() => {
    (editor, ann, bo) = (start_today(), curator("Ann"), curator("Bo"))
    id = enter(ann, "Rates rise", "Economy", "Post")
    open_voting(editor)
    vote(bo, id)
    for person in [copy ann, editor] {
      expect not board_for(person).stories[0].may_remove
      expect person.send(Server.stories.remove(seen_story(person, id))) fails e
        and e.message == "Someone has voted for this story, so it can't be removed."
    }

    bo.send(Server.votes.take_back(today, id))
    expect board_for(ann).stories[0].may_remove
    ann.send(Server.stories.remove(seen_story(ann, id)))
  })
}

test "a vote isn't counted for a story that has changed since it was seen" with scenarios {
  play(() => {
    (editor, ann) = (start_today(), curator("Ann"))
    id = enter(ann, "Rates rise", "Economy", "Post")
    open_voting(editor)
    as_it_was = seen_story(editor, id)
    reword(ann, id, details => { details.headline = "Rates fall" })
    expect editor.send(Server.votes.cast(as_it_was)) fails e and e.code == "changed_elsewhere"
    expect board_for(ann).stories[0].voters.is_empty()
  })
}

test "a vote in another day's edition doesn't count in today's" with scenarios {
  play(() => {
    (editor, details) = (start_today(), story("Rates rise", "Economy", "Post"))
    _ = editor.send(Server.stories.add(today, details))
    editor.send(Server.editions.start(march(2), usual_limits))
    open_voting(editor, day: march(2))
    id = editor.send(Server.stories.add(march(2), details))
    editor.send(Server.votes.cast(Seen.of(SeenStory { day: march(2), id, details })))
    board = board_for(editor)
    expect board.voter_count == 0 and board.stories[0].voters.is_empty()
  })
}

test "if a vote races a change of topic, exactly one of them is saved" with scenarios {
  play(() => {
    (editor, ann, bo) = (start_today(), curator("Ann"), curator("Bo"))
    id = enter(ann, "Rates rise", "Economy", "Post")
    open_voting(editor)
    seen = seen_story(bo, id)
    change = Edit.of(seen.value.details, story("Rates rise", "World", "Post"))
    simulate(only: [], () => {
      _ = tasks.map_index(2, i => {
        if i == 0 { return bo.post_call(Server.votes.cast(seen)) }
        ann.post_call(Server.stories.update(today, id, change))
      })

      saved = copy board_for(ann).stories[0]
      expect (saved.details.topic == "Economy" and saved.voters == ["Bo"])
        or (saved.details.topic == "World" and saved.voters.is_empty())
    })
  })
}

test "votes that are cast at once all count, and last through a crash" with scenarios {
  play(() => {
    editor = start_today()
    id = enter(editor, "Rates rise", "Economy", "Post")
    open_voting(editor)
    (voters, seen) = (["Ann", "Bo", "Cy"].map(name => curator(name)), seen_story(editor, id))
    _ = tasks.map_index(6, i => voters[i % 3].send(Server.votes.cast(seen)))
    kill()
    start([])
    expect board_for(editor).stories[0].voters == ["Ann", "Bo", "Cy"]
  })
}

// ## Through the page

test "a curator votes and takes it back, as another watches" with scenarios, test_tabs {
  play(() => {
    editor = start_today()
    id = enter(editor, "Rates rise", "Economy", "Post")
    (ann, bo) = (curator("Ann").open_tab(todays_board), curator("Bo").open_tab(todays_board))
    expect not ann.is_visible("Vote for Rates rise")
    open_voting(editor)
    vote(editor, id)
    wait(2s)

    ann.click("Vote for Rates rise")
    expect ann.attribute("Vote for Rates rise", "aria-pressed") == "true"
    expect becomes_true(2s, () => bo.texts(css(".tally")) == ["2"])
    expect bo.is_visible("Backed by Ann and Edie")
    expect bo.attribute("Vote for Rates rise", "aria-pressed") == "false"
    ann.click("Vote for Rates rise")
    expect becomes_true(2s, () => bo.texts(css(".tally")) == ["1"])
  })
}

test "a vote counts once, whatever the network does" with scenarios, test_tabs {
  play(() => {
    editor = start_today()
    _ = enter(editor, "Rates rise", "Economy", "Post")
    open_voting(editor)
    tab = editor.open_tab(todays_board)
    tab.set_network(each(:lost_request(1), :lost_reply(1), :repeat(5s)))
    tab.click("Vote for Rates rise")
    wait(45s)
    expect tab.texts(css(".tally")) == ["1"]
  })
}

test "a vote that arrives during an edit locks the form's topic and source"
    with scenarios, test_tabs {
  play(() => {
    (editor, ann) = (start_today(), curator("Ann"))
    id = enter(ann, "Rates rise", "Economy", "Post")
    open_voting(editor)
    tab = ann.open_tab(todays_board)
    tab.click("Edit Rates rise")
    tab.type("Topic", "World")
    tab.type("Headline", "Rates soar")
    vote(editor, id)
    expect becomes_true(2s, () => tab.is_visible(locked))
    expect tab.is_disabled("Topic")
      and tab.is_disabled("Source")
      and tab.value("Topic") == "Economy"

    wait(1s)
    tab.click("Save")
    expect board_for(ann).stories[0].details == story("Rates soar", "Economy", "Post")
    tab.click("Edited since its first vote")
    expect tab.texts(css(".earlier p")) == ["Rates rise"]
  })
}

test "a story that's changed back still shows the words that others voted for"
    with scenarios, test_tabs {
  play(() => {
    (editor, ann, bo) = (start_today(), curator("Ann"), curator("Bo"))
    id = enter(ann, "Mayor is a crook", "Politics", "Post")
    open_voting(editor)
    vote(ann, id)
    reword(ann, id, details => { details.headline = "Budget passes" })
    for voter in [copy bo, editor] { vote(voter, id) }
    reword(ann, id, details => { details.headline = "Mayor is a crook" })

    tab = bo.open_tab(todays_board)
    tab.click("Edited since its first vote")
    expect tab.texts(css(".earlier p")) == ["Budget passes"]
    expect tab.texts(css(".earlier small")) == ["Bo and Edie voted for these words."]

    // The first vote's words stay even when no vote is left for them.
    reword(ann, id, details => { details.headline = "Mayor resigns" })
    ann.send(Server.votes.take_back(today, id))
    wait(2s)
    expect tab.texts(css(".earlier p")) == ["Mayor is a crook", "Budget passes"]
    expect tab.texts(css(".earlier small")) == ["Bo and Edie voted for these words."]
  })
}

// The parts of a story that can still change after a vote.
type Part = headline | summary | link

// Each part has just two wordings, so a story often comes back to one that it had.
fn flip(edit details: Details, part: Part) {
  match part {
    :headline => details.headline = if details.headline == "Up" { "Down" } else { "Up" }
    :summary => details.summary = if details.summary == "Good" { "Bad" } else { "Good" }
    :link => details.link = if details.link == "https://a.example" {
      "https://b.example"
    } else {
      "https://a.example"
    }
  }
}

fn earlier_words(tab: BrowserTab) -> Text {
  if tab.count(css(".earlier:not([open])")) > 0 { tab.click("Edited since its first vote") }
  tab.texts(css(".earlier p")).join("\n")
}

type Voter = Int where 0 <= it <= 2

// In each round, someone votes or takes their vote back, and then the story is edited.
test "the board shows the words that each vote was cast for" (rounds: [(Voter, Part); 16])
    with scenarios, test_tabs {
  set_time_limit(5m)
  play(() => {
    people = [start_today(), curator("Ann"), curator("Bo")]
    id = enter(people[0], "Up", "Economy", "Post")
    for part in Part.all { reword(people[0], id, details => flip(edit details, part)) }
    open_voting(people[0])
    tab = people[1].open_tab(todays_board)
    var voted_for = Map<Int, Details>()
    for (voter, part) in rounds {
      if voted_for.swap_remove(voter) is none {
        vote(people[voter], id)
        voted_for[voter] = seen_story(people[voter], id).value.details
      } else {
        people[voter].send(Server.votes.take_back(today, id))
      }

      reword(people[0], id, details => flip(edit details, part))
      wait(2s)
      (current, shown) = (seen_story(people[0], id).value.details, earlier_words(tab))
      for _, words in voted_for {
        expect words == current
          or shown.contains("{words.headline}\n{words.summary}\n{words.link else ""}")
      }
    }
  })
}
