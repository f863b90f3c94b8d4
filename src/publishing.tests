import tasks
import server/scenarios { anonymous, kill, start, wait }
import ./main { play }
import ./newsroom {
  board_for, busy_day, enter, open_voting, publish, published_headlines, reword, seen_story,
  start_today, story_id, today, vote,
}
import ./paper
import ./votes
import ./stories
import ./editions

const busy_page: List<Text> = ["Budget passes", "Mayor resigns", "Comet sighted", "Museum reopens"]

test "visitors get the selected stories once they're published, even after a crash" with scenarios {
  play(() => {
    team = busy_day()
    expect anonymous().send(Server.paper.latest()) is none
    expect published_headlines() fails e and e.kind is :not_found
    expect publish(team.ann) fails e and e.message == "Only an editor can do that."
    publish(team.edie)
    kill()
    start([])
    expect published_headlines() == busy_page
  })
}

test "an edition isn't published before voting opens, or with no stories" with scenarios {
  play(() => {
    editor = start_today()
    expect publish(editor) fails e and e.message == "Open voting before you publish."
    open_voting(editor)
    expect publish(editor) fails e and e.message == "There are no stories to publish."
  })
}

test "an edition that's running late can still be voted on and published" with scenarios {
  play(() => {
    editor = start_today()
    id = enter(editor, "Rates rise", "Economy", "Post")
    open_voting(editor)
    wait(48h)
    vote(editor, id)
    publish(editor)
    expect published_headlines() == ["Rates rise"]
  })
}

test "only a change to the page itself stops an editor who hasn't seen it" with scenarios {
  play(() => {
    team = busy_day()
    (editor, ann) = (copy team.edie, copy team.ann)
    publishing = Server.publishing.publish(Seen.of(editor.send(Server.publishing.preview(today))))
    if each(true, false) {
      vote(editor, story_id(editor, "Poll tightens"))
      editor.send(publishing)
      return
    }

    match each("vote", "edit") {
      "vote" => vote(editor, story_id(editor, "Recount ordered"))
      else =>
        reword(ann, story_id(ann, "Comet sighted"), details => { details.summary = "A hoax." })
    }

    expect editor.send(publishing) fails e and e.code == "changed_elsewhere"
  })
}

test "an editor can't publish a page of their own choosing" with scenarios {
  play(() => {
    editor = busy_day().edie
    var forged = editor.send(Server.publishing.preview(today))
    forged.page.places.swap(0, 3)
    expect editor.send(Server.publishing.publish(Seen.of(forged))) fails e
      and e.code == "changed_elsewhere"
  })
}

test "nothing about a published edition can be changed" with scenarios {
  play(() => {
    editor = busy_day().edie
    publish(editor)
    (lead, unloved) = (story_id(editor, "Budget passes"), story_id(editor, "Ferry fares rise"))
    voting_is_over = "This edition has been published, so voting is over."
    expect vote(editor, unloved) fails e and e.message == voting_is_over
    expect editor.send(Server.votes.take_back(today, lead)) fails e and e.message == voting_is_over

    frozen = "This edition has been published, so it can't be changed."
    expect enter(editor, "Late news", "World", "AP") fails e and e.message == frozen
    expect reword(editor, lead, it => { it.headline = "Oops" }) fails e and e.message == frozen
    expect editor.send(Server.stories.remove(seen_story(editor, unloved))) fails e
      and e.message == frozen
    expect editor.send(Server.editions.delete(today)) fails e and e.message == frozen
    expect publish(editor) fails e and e.message == frozen

    board = board_for(editor)
    expect not board.may_manage and board.stories.all(it => not it.may_edit and not it.may_remove)
  })
}

test "if a deciding vote races the editor, exactly one of them is saved" with scenarios {
  play(() => {
    team = busy_day()
    (editor, cy) = (copy team.edie, copy team.cy)
    voting = Server.votes.cast(seen_story(cy, story_id(cy, "Cup final tonight")))
    publishing = Server.publishing.publish(Seen.of(editor.send(Server.publishing.preview(today))))
    simulate(only: [], () => {
      replies = tasks.map_index(2, i => {
        if i == 0 { cy.post_call(voting) } else { editor.post_call(publishing) }
      })

      (is_counted, is_published) = (replies[0].status() == 200, replies[1].status() == 200)
      expect is_counted != is_published
      if is_published { expect published_headlines() == busy_page }
    })
  })
}

test "an edition is published whole or not at all, if the server or its disk fails" with scenarios {
  set_time_limit(2m)
  play(() => {
    editor = start_today()
    _ = enter(editor, "Rates rise", "Economy", "Post")
    open_voting(editor)
    publishing = Server.publishing.publish(Seen.of(editor.send(Server.publishing.preview(today))))
    same_call = editor.with_header("idempotency-key", "publish-today")
    _ = simulate(() => same_call.post_call(publishing))
    is_readable = anonymous().send(Server.paper.latest()) is not none
    expect is_readable == (board_for(editor).stage is :published)
    same_call.send(publishing)
    expect published_headlines() == ["Rates rise"]
  })
}
