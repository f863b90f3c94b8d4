// Correcting the source of a story that ran.
import tasks
import test_tabs { css, open_tab }
import server/scenarios { TestClient, kill, start, wait }
import ../share/story_text { Words }
import ./board { Board }
import ./earlier_releases { enter_as_before }
import ./history { History }
import ./main { play }
import ./newsroom {
  Team, board_for, correct, correct_source, on_board, open_voting, publish, published_mayor_day,
  remedies_of, retract, second_editor, sent_to_visitors, start_today, story, todays_board,
  todays_page, version_of,
}
import ./records { Limits, SlotCount }
import ./remedies

with scenarios, test_tabs

const wrong_outlet = "We credited the wrong outlet"

fn sources() -> List<Text> { todays_page().stories().map(it => Text(it.source)) }

fn without_remedies(take board: Board) -> Board {
  for edit story in board.stories { story.history = History { remedies: [] } }
  board
}

test "visitors get only the new source, with its note, and the board keeps the old" {
  play(() => {
    Team { edie, ann, .. } = published_mayor_day()
    (page, as_voted) = (todays_page(), board_for(ann))
    correct_source(edie, "Mayor arrested", " City  Herald ", wrong_outlet)
    if each(false, true) {
      kill()
      start([])
    }

    visitor = open_tab("/", browser: "visitor")
    expect visitor.texts(css("article h2")) == ["Mayor arrested", "Rates rise", "Cup final"]
    expect visitor.texts(css(".credit")) == ["City Herald", "Wire", "Post"]
    note = "Correction, March 1, 2027 at 9:00 AM: {wrong_outlet}"
    expect visitor.texts(css("article:first-child .note")) == [note]
    expect visitor.is_visible("3 stories · 3 topics · 3 sources")
    expect sources()[0] == "City Herald" and todays_page().places[1..] == page.places[1..]
    expect sent_to_visitors(["Blog", "Edie", "City Herald"]) == ["City Herald"]
    visitor.click("Corrections")
    expect visitor.texts(css(".note")) == [note]
    visitor.click("Archive")
    expect visitor.texts(css(".amended")) == ["1 correction"]

    expect without_remedies(board_for(ann)) == as_voted
    board = ann.open_tab(todays_board)
    expect board.has_text(css(".story:first-child"), "Blog")
    expect board.texts(css(".story:first-child .tally")) == ["3"]
    expect board.texts(css(".story:first-child .remedies p")) == [
      "Edie corrected this on March 1, 2027 at 9:00 AM.",
      wrong_outlet,
      "New source: City Herald",
    ]
  })
}

test "one correction changes a headline and a source, which takes another story's spelling" {
  play(() => {
    tab = published_mayor_day().edie.open_tab(todays_board)
    tab.click("Correct Cup final")
    expect tab.value("Source") == "Post"
    tab.type("Headline", "Cup final replayed")
    tab.type("Source", "WIRE")
    tab.type("Reason", wrong_outlet)
    tab.click("Publish correction")
    expect tab.texts(css(".new-words")) == ["New headline: Cup final replayed", "New source: Wire"]
    expect tab.texts(css("[aria-label=Sources] .name")) == ["Blog", "Wire", "Post"]
    expect tab.texts(css("[aria-label=Sources] .number")) == ["1 of 2", "1 of 2", "1 of 2"]

    visitor = open_tab("/", browser: "visitor")
    expect visitor.texts(css("article h2"))[2] == "Cup final replayed"
    expect visitor.texts(css(".credit")) == ["Blog", "Wire", "Wire"]
    expect visitor.count(css("article:nth-child(3) .note")) == 1
    expect visitor.is_visible("3 stories · 3 topics · 2 sources")
  })
}

test "a source is spelled as typed, unless visitors can read it under another story" {
  play(() => {
    edie = published_mayor_day().edie
    correct_source(edie, "Cup final", "POST", "It's in capitals")
    expect sources() == ["Blog", "Wire", "POST"]
    expect on_board(edie, "Comet sighted").details.source == "Post"

    correct_source(edie, "Rates rise", "post", wrong_outlet)
    expect sources() == ["Blog", "POST", "POST"]
    correct_source(edie, "Cup final", "WIRE", wrong_outlet)
    retract(edie, "Mayor arrested", "Untrue")
    correct_source(edie, "Rates rise", "blog", wrong_outlet)
    expect sources() == ["blog", "WIRE"]
  })
}

test "the next form begins with the new source and keeps it, until it's corrected back" {
  play(() => {
    tab = published_mayor_day().edie.open_tab(todays_board)
    for (begins_with, field, typed, source) in [
      ("Blog", "Source", "Herald", "Herald"),
      ("Herald", "Headline", "Mayor questioned", "Herald"),
      ("Herald", "Source", "Blog", "Blog"),
    ] {
      tab.click("Correct Mayor arrested")
      expect tab.value("Source") == begins_with
      tab.type(field, typed)
      tab.type("Reason", "A slip")
      tab.click("Publish correction")
      expect sources()[0] == source
    }

    expect [1, 2, 3].map(it => tab.texts(css(".remedies li:nth-child({it}) .new-words")).join("; "))
      == ["New source: Herald", "New headline: Mayor questioned", "New source: Blog"]
    visitor = open_tab("/", browser: "visitor")
    expect visitor.texts(css("article:first-child h2")) == ["Mayor questioned"]
    expect visitor.count(css("article:first-child .note")) == 3
    expect sent_to_visitors(["Herald", "Blog"]) == ["Blog"]
  })
}

test "a new source is refused, and leaves no note, unless an editor gives it to a story that ran" {
  play(() => {
    Team { edie, ann, .. } = published_mayor_day()
    (page, board) = (todays_page(), board_for(edie))
    expect correct_source(edie, "Cup final", none, wrong_outlet) fails e
      and e.message == "Enter a source."
    expect correct_source(edie, "Cup final", "\u{2800}", wrong_outlet) fails e
      and e.message == "Enter a source."
    expect correct_source(ann, "Cup final", "Herald", wrong_outlet) fails e and e.kind is :forbidden
    expect correct_source(edie, "Budget passes", "Herald", wrong_outlet) fails e
      and e.message == "Only a story that ran can be corrected or retracted."

    words = Words { ..page.stories()[2].words(), source: "Herald" }
    call = Server.remedies.correct(version_of(edie, "Cup final"), words, wrong_outlet)
    for forged in ["", "  ", "\u{200b}", "H".repeat(41)] {
      expect edie.post(call.path, call.body.replace("Herald", forged)).status() == 400
    }

    expect edie.post(call.path, call.body.replace(wrong_outlet, "")).status() == 400
    expect todays_page() == page and board_for(edie) == board
    expect edie.post(call.path, call.body.replace("Herald", "H".repeat(40))).status() == 200
  })
}

test "the form says what's wrong with a source" {
  play(() => {
    edie = published_mayor_day().edie
    tab = edie.open_tab(todays_board)
    tab.click("Correct Cup final")
    tab.type("Reason", wrong_outlet)
    for (typed, message) in [
      ("H".repeat(41), "Enter up to 40 characters."),
      ("\u{2800}", "Enter a source."),
      ("\u{200b}", "Enter up to 40 characters."),
      ("  ", "Enter a source."),
    ] {
      tab.type("Source", typed)
      tab.click("Publish correction")
      expect tab.is_visible(message)
    }

    expect remedies_of(edie, "Cup final").is_empty()
  })
}

test "a form that was opened before another editor corrected the source is refused" {
  play(() => {
    (edie, ed) = (published_mayor_day().edie, second_editor())
    tab = edie.open_tab(todays_board)
    tab.click("Correct Cup final")
    tab.type(each("Source", "Headline"), "Gazette")
    tab.type("Reason", wrong_outlet)
    correct_source(ed, "Cup final", "Herald", wrong_outlet)
    wait(2s)
    tab.click("Publish correction")
    expect tab.has_text(css("dialog"), "have changed since you saw them")
    expect sources()[2] == "Herald" and remedies_of(edie, "Cup final").size == 1

    tab.click("Cancel")
    tab.click("Correct Cup final")
    expect tab.value("Source") == "Herald"
  })
}

test "a new source counts toward a story's 20 corrections" {
  play(() => {
    edie = published_mayor_day().edie
    for number in 1..=10 {
      correct(edie, "Cup final", "Cup final {number}", "A slip")
      correct_source(edie, "Cup final", "Post {number}", wrong_outlet)
    }

    expect correct_source(edie, "Cup final", "Herald", wrong_outlet) fails e
      and e.message == "This story has had 20 corrections, which is all it can take."
    expect sources()[2] == "Post 10"
  })
}

test "a retraction takes down the new source with the old, and is said once" {
  play(() => {
    edie = published_mayor_day().edie
    correct_source(edie, "Mayor arrested", "Herald", wrong_outlet)
    retract(edie, "Mayor arrested", "We couldn't confirm our lead story")
    visitor = open_tab("/", browser: "visitor")
    expect visitor.is_visible("2 stories · 2 topics · 2 sources")
    notice = "March 1, 2027 at 9:00 AM: We couldn't confirm our lead story"
    expect visitor.texts(css("article:first-child p")) == ["This story was retracted", notice]
    visitor.click("Corrections")
    expect visitor.texts(css(".listed-note div > *")) == ["A story was retracted", notice]
    expect sent_to_visitors(["Herald", "Blog", "Wire"]) == ["Wire"]
  })
}

// ## The limit on a source

const source_is_full =
  "That source has all the slots that it may take on this page. You can add a note instead."

test "a correction can't take a source over its limit, until another story leaves room" {
  play(() => {
    edie = published_mayor_day().edie
    correct_source(edie, "Cup final", "Wire", wrong_outlet)
    tab = edie.open_tab(todays_board)
    tab.click("Correct Mayor arrested")
    tab.type("Source", " wire")
    tab.type("Reason", wrong_outlet)
    tab.click("Publish correction")
    expect tab.is_visible(source_is_full)
    expect sources() == ["Blog", "Wire", "Wire"] and remedies_of(edie, "Mayor arrested").is_empty()

    // A story doesn't crowd itself out.
    correct(edie, "Cup final", "Cup replay", "A slip")
    correct_source(edie, "Cup final", "WIRE", "It's in capitals")
    expect sources() == ["Blog", "Wire", "WIRE"]

    if each(false, true) {
      retract(edie, "Rates rise", "Untrue")
    } else {
      correct_source(edie, "Rates rise", "Gazette", wrong_outlet)
    }

    tab.click("Publish correction")
    expect sources()[0] == "WIRE"
  })
}

test "a correction's faults are told one at a time: the headline, the source and then the reason" {
  play(() => {
    edie = published_mayor_day().edie
    correct_source(edie, "Cup final", "Wire", wrong_outlet)
    tab = edie.open_tab(todays_board)
    tab.click("Correct Mayor arrested")
    tab.type("Source", "wire")
    tab.type("Reason", "\u{2800}")
    for (field, typed, message) in [
      ("Headline", "RATES RISE", "Another story on that page has this headline."),
      ("Headline", "Mayor held", source_is_full),
      ("Source", "Herald", "Enter a reason."),
    ] {
      tab.type(field, typed)
      tab.click("Publish correction")
      expect tab.texts(css(".field-error, .form-error")) == [message]
    }

    expect remedies_of(edie, "Mayor arrested").is_empty()
  })
}

test "if two corrections race for a source's last slot, exactly one of them is saved" {
  play(() => {
    (edie, ed) = (published_mayor_day().edie, second_editor())
    calls = [(copy edie, "Mayor arrested"), (ed, "Cup final")].map(((editor, headline)) => {
      seen = version_of(editor, headline)
      words = Words { ..seen.value.details.words(), source: "Wire" }
      editor.new_call(Server.remedies.correct(seen, words, wrong_outlet))
    })

    simulate(only: [], () => {
      replies = tasks.map_index(2, i => calls[i].send())
      if replies[0].status() == 200 {
        expect replies[1].contains(source_is_full) and sources() == ["Wire", "Wire", "Post"]
      } else {
        expect replies[0].contains(source_is_full) and sources() == ["Blog", "Wire", "Wire"]
      }
    })
  })
}

// ## Respelling a source

// The headlines are "Story 0" and so on, and each story has a slot.
fn publish_from(credits: [Text], per_source: SlotCount) -> TestClient {
  edie = start_today(Limits { slots: 6, per_topic: 6, per_source })
  enter_as_before(
    "Edie",
    List.filled_by(credits.size, i => story("Story {i}", "World", credits[i])),
  )
  open_voting(edie)
  publish(edie)
  edie
}

fn check_visitors_read(credits: [Text], count: Str) {
  visitor = open_tab("/", browser: "visitor")
  expect visitor.texts(css(".credit")) == credits and sources() == credits
  expect visitor.texts(css(".dateline span")) == ["{credits.size} stories · 1 topic · {count}"]
  visitor.close()
}

// As it ran, as it should have, and a third way.
fn each_respelling() -> (Text, Text, Text) {
  each(("bbc", "BBC", "Bbc"), ("O'Hare Post", "O’Hare Post", "o‘hare post"))
}

test "two stories can respell their source one at a time, and it's still one source" {
  (wrong, right, _) = each_respelling()
  play(() => {
    edie = publish_from([wrong, wrong, "Blog"], 2)
    correct_source(edie, "Story 0", " {right}\u{202e}", "We misspelled it")
    check_visitors_read([right, wrong, "Blog"], "2 sources")
    expect edie.open_tab("{todays_board}/preview").is_visible("3 stories · 1 topic · 2 sources")
    for typed in [copy right, copy wrong] {
      expect correct_source(edie, "Story 2", typed, wrong_outlet) fails e
        and e.message == source_is_full
    }

    correct_source(edie, "Story 1", right, "We misspelled it")
    check_visitors_read([right, right, "Blog"], "2 sources")
    expect todays_page().places.map(it => if it is :story(_, notes) { notes.size } else { 0 })
      == [1, 1, 0]
    expect board_for(edie).stories.map(it => Text(it.details.source)) == [wrong, wrong, "Blog"]
  })
}

test "a story that's corrected from another source takes the spelling that's highest on the page" {
  (wrong, right, other) = each_respelling()
  play(() => {
    edie = publish_from([wrong, wrong, "Blog"], 3)
    correct_source(edie, "Story 0", right, "We misspelled it")
    correct_source(edie, "Story 2", other, wrong_outlet)
    check_visitors_read([right, wrong, right], "1 source")
  })
}

test "a source that an earlier release let over its limit can be respelled, but can't grow" {
  play(() => {
    edie = publish_from(["Wire", "Wire\u{fffc}", "Blog"], 1)
    for headline in ["Story 0", "Story 1"] { correct(edie, headline, headline, "Only a note") }
    check_visitors_read(["Wire", "Wire\u{fffc}", "Blog"], "2 sources")
    correct_source(edie, "Story 1", "Wire", "It had a stray character")
    check_visitors_read(["Wire", "Wire", "Blog"], "2 sources")
    expect correct_source(edie, "Story 2", each("Wire", "Wire\u{fffc}"), wrong_outlet) fails e
      and e.message == source_is_full
  })
}

table Outlet | spellings: List<Text> {
  ohare      | ["O'Hare", "O’HARE", "O«Hare"]
  sky        | ["Sky-News", "sky\u{2013}news", "Sky -News\u{fffc}"]
  isik       | ["Işık", "IŞIK", "İşik"]
}

type Pick = Int where 0 <= it <= 2

test "an accepted source shows, and however it's respelled it gets one share of the page" (
  corrections: [(Pick, Outlet, Pick); 16],
) {
  set_time_limit(3m)
  limit = each(1, 2, 3)
  play(() => {
    var credits = Outlet.all.map(outlet => (outlet, outlet.spellings[0]))
    edie = publish_from(credits.map(it => it.1), limit)
    for (position, outlet, spelling) in corrections {
      (headline, typed) = ("Story {position}", outlet.spellings[spelling])
      holders = credits.filter(it => it.0 == outlet).map(it => it.1)
      is_own = credits[position].0 == outlet
      if is_own or holders.size < limit {
        correct_source(edie, headline, typed, wrong_outlet)
        credits[position] = (outlet, if is_own { typed } else { holders.first() else typed })
      } else {
        expect correct_source(edie, headline, typed, wrong_outlet) fails e
          and e.message == source_is_full
      }

      expect sources() == credits.map(it => it.1)
    }

    count = Set.of(credits.map(it => it.0)).size
    check_visitors_read(credits.map(it => it.1), count.with_noun("source", "sources"))
  })
}
