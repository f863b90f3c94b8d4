import test_tabs { BrowserTab, css, role }
import server/scenarios { anonymous, becomes_true, wait }
import ./main { play }
import ./newsroom {
  board_for, curator, enter, march, mayor_day, reword, seen_story, start_today, story, today,
  todays_board, open_voting, vote,
}
import ./editions
import ./votes

test "stories are listed in the order they were entered, with their authors" with scenarios {
  play(() => {
    (editor, ann) = (start_today(), curator("Ann"))
    _ = enter(ann, "Zoo reopens", "Local", "Herald")
    _ = enter(editor, "Airport closes", "Local", "Post")
    editor.send(Server.editions.start(march(2), newsroom.usual_limits))
    _ = ann.send(Server.stories.add(march(2), story("Zoo reopens", "Local", "Herald")))
    expect board_for(ann).stories.map(it => (it.details.headline, it.author))
      == [("Zoo reopens", "Ann"), ("Airport closes", "Edie")]
  })
}

test "a topic or a source takes the spelling that the edition already has" with scenarios {
  play(() => {
    editor = start_today()
    first = enter(editor, "Rates rise", "economy", "Sky News")

    // Nothing else has this topic yet, so its spelling can still be corrected.
    reword(editor, first, details => { details.topic = "Economy" })
    second = enter(editor, "Rents fall", " ECONOMY", "sky  news")
    details = seen_story(editor, second).value.details
    expect details.topic == "Economy" and details.source == "Sky News"
  })
}

test "a headline can't be entered twice, or be edited into another" with scenarios {
  play(() => {
    editor = start_today()
    _ = enter(editor, "Rates rise", "Economy", "Post")
    other = enter(editor, "Rents fall", "Economy", "Post")
    refusal = "That headline has already been entered."
    expect enter(editor, "rates  RISE", "World", "Wire") fails e and e.message == refusal
    expect reword(editor, other, details => { details.headline = "Rates rise" }) fails e
      and e.message == refusal
  })
}

test "every check on a story agrees about which words are the same" with scenarios {
  (saved, typed) = each(("Women's", "WOMEN\u{2019}S"), ("Işık-1", "IŞIK\u{2013}1"))
  play(() => {
    editor = start_today()
    id = enter(editor, saved, saved, saved)
    expect enter(editor, typed, "World", "Wire") fails e
      and e.message == "That headline has already been entered."

    open_voting(editor)
    vote(editor, id)
    reword(editor, id, details => { details = story("Rates rise", typed, typed) })
    expect seen_story(editor, id).value.details == story("Rates rise", saved, saved)

    other = enter(editor, "Rents fall", typed, "Wire")
    reword(editor, other, details => { details.source = typed })
    expect seen_story(editor, other).value.details == story("Rents fall", saved, saved)
  })
}

test "a story can't have a headline that nobody can see" with scenarios {
  play(() => {
    expect enter(start_today(), "\u{ad}", "Economy", "Post") fails e and e.kind is :invalid
  })
}

test "one curator's hidden character doesn't turn another's source backward" with scenarios {
  play(() => {
    (editor, ann) = (start_today(), curator("Ann"))
    _ = enter(ann, "Rates rise", "Economy", "\u{202e}Sky News")
    id = enter(editor, "Rents fall", "Housing", "Sky News")
    expect seen_story(editor, id).value.details.source == "Sky News"
  })
}

test "only its author or an editor can edit or remove a story" with scenarios {
  play(() => {
    (editor, ann, bo) = (start_today(), curator("Ann"), curator("Bo"))
    id = enter(ann, "Rates rise", "Economy", "Post")
    refusal = "Only the curator who entered a story, or an editor, can change it."
    expect reword(bo, id, details => { details.headline = "Rates soar" }) fails e
      and e.message == refusal
    expect bo.send(Server.stories.remove(seen_story(bo, id))) fails e and e.message == refusal
    expect not board_for(bo).stories[0].may_edit
    expect board_for(ann).stories[0].may_edit and board_for(editor).stories[0].may_edit

    reword(ann, id, details => { details.source = "Wire" })
    reword(editor, id, details => { details.headline = "Rates go up" })
    expect board_for(bo).stories[0].details == story("Rates go up", "Economy", "Wire")
    editor.send(Server.stories.remove(seen_story(editor, id)))
    expect board_for(bo).stories.is_empty()
  })
}

test "a story isn't removed from a screen that's out of date" with scenarios {
  play(() => {
    editor = start_today()
    id = enter(editor, "Rates rise", "Economy", "Post")
    as_it_was = seen_story(editor, id)
    reword(editor, id, details => { details.headline = "Rates fall" })
    expect editor.send(Server.stories.remove(as_it_was)) fails e and e.code == "changed_elsewhere"
    editor.send(Server.stories.remove(seen_story(editor, id)))
    expect editor.send(Server.stories.remove(as_it_was)) fails e
      and e.message == "That story has been removed."
  })
}

test "a story needs an account and an edition, and keeps that from being deleted" with scenarios {
  play(() => {
    (editor, details) = (start_today(), story("Rates rise", "Economy", "Post"))
    expect anonymous().send(Server.stories.add(today, details)) fails e and e.kind is :signed_out
    expect editor.send(Server.stories.add(march(2), details)) fails e and e.kind is :not_found
    _ = editor.send(Server.stories.add(today, details))
    expect editor.send(Server.editions.delete(today)) fails e
      and e.message == "This edition has stories, so it can't be deleted."
  })
}

test "an edition takes 200 stories, and no more" with scenarios {
  set_time_limit(2m)
  play(() => {
    editor = start_today()
    for number in 1..=200 { _ = enter(editor, "Story {number}", "World", "Wire") }
    expect enter(editor, "One more", "World", "Wire") fails e and e.message.contains("200 stories")
  })
}

test "the latest topics and sources are suggested first, and then the usual topics" with scenarios {
  play(() => {
    editor = start_today()
    _ = enter(editor, "Rates rise", "Economy", "Post")
    _ = enter(editor, "Cup final", "sport", "Wire")
    suggested = editor.send(Server.stories.suggestions())
    expect suggested.topics == [
      "sport", "Economy", "World", "Politics", "Business", "Science", "Health", "Climate",
      "Culture", "Local",
    ]
    expect suggested.sources == ["Wire", "Post"]
  })
}

// ## Through the page

pub fn fill_in(tab: BrowserTab, headline: Str, topic: Str, source: Str) {
  tab.click("Add a story")
  tab.type("Headline", headline)
  tab.type("Topic", topic)
  tab.type("Source", source)
  tab.press("tab")
}

test "a curator enters a story, edits it and removes it, as another watches"
    with scenarios, test_tabs {
  play(() => {
    _ = start_today()
    (ann, bo) = (curator("Ann").open_tab(todays_board), curator("Bo").open_tab(todays_board))
    fill_in(ann, "Rates rise", "Economy", "Post")
    ann.type("Summary (optional)", "By half a point.")
    ann.type("Link (optional)", "https://example.com/rates")
    ann.click("Enter story")
    expect becomes_true(2s, () => bo.texts(css(".story h3")) == ["Rates rise"])
    expect bo.is_visible("1 story") and bo.is_visible("By half a point.")
    expect bo.texts(css(".story .topic")) == ["Economy"]
    expect bo.has_text(css(".byline"), "Ann, ")
    expect bo.attribute("Post", "href") == "https://example.com/rates"
    expect not bo.is_visible("Edit Rates rise") and not bo.is_visible("Remove Rates rise")

    ann.click("Edit Rates rise")
    ann.type("Headline", "Rates go up")
    ann.click("Save")
    ann.click("Remove Rates go up")
    ann.click("Remove story")
    expect becomes_true(2s, () => bo.is_visible("0 stories"))
  })
}

test "a mistake in a story is explained, and what was typed stays" with scenarios, test_tabs {
  play(() => {
    editor = start_today()
    _ = enter(editor, "Rates rise", "Economy", "Post")
    tab = editor.open_tab(todays_board)
    fill_in(tab, "Rates rise", "x".repeat(41), "Wire")
    tab.type("Link (optional)", "javascript:alert(1)")
    tab.click("Enter story")
    expect tab.is_visible("Enter up to 40 characters.")
    expect tab.is_visible("Enter a web address that begins with https://.")

    tab.type("Topic", "World")
    tab.type("Link (optional)", "")
    tab.click("Enter story")
    expect tab.is_visible("That headline has already been entered.")
    expect tab.value("Source") == "Wire"
  })
}

test "a headline and a summary are measured in characters, and not in bytes"
    with scenarios, test_tabs {
  (field, most, refusal) = each(
    ("Headline", 160, "Enter a headline of up to 160 characters."),
    ("Summary (optional)", 400, "Keep the summary to 400 characters."),
  )
  play(() => {
    editor = start_today()
    tab = editor.open_tab(todays_board)
    fill_in(tab, "Rates rise", "Economy", "Post")
    tab.type(field, "é".repeat(most + 1))
    tab.click("Enter story")
    expect tab.texts(css(".field-error")) == [refusal] and board_for(editor).stories.is_empty()

    tab.type(field, "é".repeat(most))
    tab.click("Enter story")
    saved = copy board_for(editor).stories[0].details
    expect [Text(saved.headline), Text(saved.summary)].has("é".repeat(most))
  })
}

test "Cancel closes a story's form, and drops what was typed" with scenarios, test_tabs {
  play(() => {
    ann = mayor_day().ann
    tab = ann.open_tab(todays_board)
    headlines = tab.texts(css(".story h3"))
    for (opener, begins_with) in [("Add a story", ""), ("Edit Comet sighted", "Comet sighted")] {
      tab.click(opener)
      tab.type("Headline", "Plane sighted")
      tab.click("Cancel")
      expect tab.count(css("dialog")) == 0
      tab.click(opener)
      expect tab.value("Headline") == begins_with
      tab.click("Cancel")
    }

    expect headlines.size == 5 and tab.texts(css(".story h3")) == headlines
    expect board_for(ann).stories.map(it => Text(it.details.headline)) == headlines
  })
}

test "the form offers the sources that are in use" with scenarios, test_tabs {
  play(() => {
    editor = start_today()
    _ = enter(editor, "Rates rise", "Economy", "Harbor Post")
    _ = enter(editor, "Rents fall", "Economy", "Wire")
    tab = editor.open_tab(todays_board)
    tab.click("Add a story")
    tab.type("Source", "har")
    expect tab.texts(role(:option)) == ["Harbor Post"]
    tab.click(role(:option, "Harbor Post"))
    expect tab.value("Source") == "Harbor Post"
  })
}

test "a story is entered once, whatever the network does" with scenarios, test_tabs {
  play(() => {
    editor = start_today()
    tab = editor.open_tab(todays_board)
    fill_in(tab, "Rates rise", "Economy", "Post")
    tab.set_network(each(:lost_request(1), :lost_reply(1), :repeat(5s)))
    tab.click("Enter story")
    wait(45s)
    expect board_for(editor).stories.size == 1 and not tab.is_visible("New story")
  })
}

test "a curator who is editing a story isn't interrupted when voting opens"
    with scenarios, test_tabs {
  play(() => {
    (editor, ann) = (start_today(), curator("Ann"))
    _ = enter(ann, "Rates rise", "Economy", "Post")
    tab = ann.open_tab(todays_board)
    tab.click("Edit Rates rise")
    tab.type("Summary (optional)", "By half a point.")
    open_voting(editor)
    wait(2s)
    expect tab.is_visible("Edit story")
    tab.click("Save")
    expect board_for(ann).stories[0].details.summary == "By half a point."
  })
}

fn goes_on_showing(tab: BrowserTab, target: Str) -> Bool {
  not becomes_true(2s, () => not tab.is_visible(target))
}

test "whatever a curator has open stays open as the edition goes on" with scenarios, test_tabs {
  (opener, closer) = each(
    ("Add a story", "Enter story"),
    ("Edit Rates rise", "Save"),
    ("Remove Rates rise", "Remove story"),
  )
  play(() => {
    (editor, ann) = (start_today(), curator("Ann"))
    _ = enter(ann, "Rates rise", "Economy", "Post")
    tab = ann.open_tab(todays_board)
    tab.click(opener)
    rival = enter(editor, "Rents fall", "Housing", "Wire")
    expect goes_on_showing(tab, closer)
    open_voting(editor)
    expect goes_on_showing(tab, closer)
    vote(editor, rival)
    expect goes_on_showing(tab, closer)
    editor.send(Server.votes.take_back(today, rival))
    editor.send(Server.stories.remove(seen_story(editor, rival)))
    expect goes_on_showing(tab, closer)
  })
}
