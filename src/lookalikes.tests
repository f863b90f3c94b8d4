// Words that read the same count as the same, and those that don't, don't.
import calls { Edit }
import test_tabs { css, open_tab }
import server/scenarios
import ../share/story_text { Details }
import ./account
import ./earlier_releases { enter_as_before }
import ./main { play }
import ./newsroom {
  board_for, correct, correct_source, curator, dispute, enter, open_voting, publish,
  published_headlines, retract, reword, start_today, story, story_id, todays_board, todays_page,
}
import ./records { Limits }

with scenarios, test_tabs

const one_per_source = Limits { slots: 6, per_topic: 6, per_source: 1 }

test "a hidden character or another kind of quotation mark gets a source no second share" {
  play(() => {
    (edie, ann) = (start_today(one_per_source), curator("Ann"))
    for i, source in ["Wire", "Wire\u{fffc}", `"Ведомости"`, "«Ведомости»", "'Ведомости'"] {
      _ = enter(ann, "Story {i + 1}", "World", source)
    }

    expect board_for(ann).stories.map(it => Text(it.details.source))
      == ["Wire", "Wire", `"Ведомости"`, `"Ведомости"`, `"Ведомости"`]
    open_voting(edie)
    publish(edie)
    expect open_tab("/", browser: "visitor").texts(css("article h2")) == ["Story 1", "Story 3"]
  })
}

test "U+FFFC alone fills in nothing, and doesn't make a name free" {
  play(() => {
    (edie, bo, blank) = (start_today(), curator("Bo"), "\u{fffc}")
    expect enter(bo, blank, "World", "Wire") fails e and e.message == "Enter a headline."
    expect enter(bo, "Cup final", blank, "Wire") fails e and e.message == "Enter a topic."
    expect enter(bo, "Cup final", "World", blank) fails e and e.message == "Enter a source."
    for (name, refusal) in [("", "Enter a name."), ("Edie", "That name is taken.")] {
      renaming = Server.account.rename(Edit.of("Bo", "{name}{blank}"))
      expect bo.send(renaming) fails e and e.message == refusal
    }

    _ = enter(bo, "Cup final", "Sport", "Post")
    expect dispute(edie, "Cup final", blank) fails e and e.message == "Enter a reason."
    open_voting(edie)
    publish(edie)
    expect correct(edie, "Cup final", blank, "A slip") fails e and e.message == "Enter a headline."
    expect correct_source(edie, "Cup final", blank, "A slip") fails e
      and e.message == "Enter a source."
    expect correct(edie, "Cup final", "Cup off", blank) fails e and e.message == "Enter a reason."
    expect retract(edie, "Cup final", blank) fails e and e.message == "Enter a reason."
  })
}

// ## Headlines

const entered_twice = "That headline has already been entered."
const on_page_twice = "Another story on that page has this headline."

type Way = entered | edited | corrected

// Gives a story each of these headlines in turn, in one of the ways that a story can get one. It
// returns those that are saved and drawn, and refuses only repeats.
fn saved_headlines(way: Way, typed: [Text]) -> List<Text> {
  edie = start_today(Limits { slots: 30, per_topic: 30, per_source: 30 })
  drafts = List.filled_by(typed.size, i => Text("Draft {i}"))
  if way is not :entered {
    for draft in drafts { _ = enter(edie, draft, "World", "Wire") }
  }

  open_voting(edie)
  if way is :corrected { publish(edie) }
  for i, headline in typed {
    match way {
      :entered => { _ = enter(edie, headline, "World", "Wire") }
      :edited => reword(edie, story_id(edie, drafts[i]), details => { details.headline = headline })
      :corrected => correct(edie, drafts[i], headline, "A slip")
    } catch e {
      expect e.message == if way is :corrected { on_page_twice } else { entered_twice }
    }
  }

  if way is not :corrected { publish(edie) }
  saved = published_headlines()
  expect open_tab("/", browser: "visitor").texts(css("article h2")) == saved
  saved.filter(headline => not drafts.has(headline))
}

test "a headline is tidied as a source is" {
  way = each(Way.entered, Way.edited, Way.corrected)
  play(() => {
    typed: List<Text> = [
      "Mayor arrested",
      "\u{202e}detserra royaM",
      "Cup final\u{202e}",
      " Rates\nrise ",
      "Bud\u{0}get",
    ]

    expect saved_headlines(way, typed)
      == ["Mayor arrested", "detserra royaM", "Cup final", "Rates rise", "Budget"]
  })
}

test "a space between letters or digits makes another headline, but other spacing doesn't" {
  way = each(Way.entered, Way.edited, Way.corrected)
  play(() => {
    distinct: List<Text> = [
      "Help is now here", "Help is nowhere", "11 9", "1 19", "Mayor says 'no'",
    ]
    repeats: List<Text> = [
      "HELP  is now here",
      `Mayor says "no"`,
      "Mayor says « no »",
      "Mayor says 「no」",
    ]
    expect saved_headlines(way, distinct + repeats) == distinct
  })
}

// Each row is one character of a headline, in the ways that it may be typed.
table Glyph | forms: List<Text>     | is_wordy: Bool {
  letter    | ["é", "E\u{301}"]     | true
  syllable  | ["की"]                | true
  digit     | ["1", "\u{ff11}"]     | true
  quote     | ["'", "«", "\u{2bc}"] | false
}

// What may be typed beside a glyph, and what's left of that once it's tidied.
table Gap          | typed: Str   | tidied: Str {
  nothing          | ""           | ""
  space            | " "          | " "
  spaces           | "\u{a0}\t"   | " "
  line_break       | "\r\n"       | " "
  control          | "\u{0}"      | ""
  direction        | "\u{202e}"   | ""
  spaced_direction | " \u{2067} " | " "
  zero_width       | "\u{200b}"   | "\u{200b}"
}

// Two glyphs make headlines that are often alike.
test "a headline is saved tidied, unless it reads as an earlier one does" (
  headlines: [(Gap, Glyph, Gap, Glyph, Gap, u8); 30],
) {
  set_time_limit(3m)
  way = each(Way.entered, Way.edited, Way.corrected)
  var typed = List<Text>(), expected = List<Text>(), readings = Set<(Glyph, Bool, Glyph)>()
  for (before, first, between, last, after, form) in headlines {
    (start, end) = (first.forms[form % first.forms.size], last.forms[form % last.forms.size])
    typed.push("{before.typed}{start}{between.typed}{end}{after.typed}")
    is_apart = between.tidied == " " and first.is_wordy and last.is_wordy
    if readings.add((first, is_apart, last)) {
      expected.push("{before.tidied}{start}{between.tidied}{end}{after.tidied}".trim())
    }
  }

  play(() => { expect saved_headlines(way, typed) == expected })
}

// ## What an earlier release saved

test "an edit leaves alone the words and slots that would now be refused, or count as one" {
  play(() => {
    edie = start_today(Limits { slots: 6, per_topic: 1, per_source: 1 })
    saved: List<Details> = [
      story("Mayor says 'no'", "'World'", "Wire"),
      story(`Mayor says "no"`, "«World»", "Wire\u{fffc}"),
      story("Cup final\u{202e}", "Sport", "Post"),
      story("\u{fffc}", "\u{fffc}", "\u{fffc}"),
    ]

    enter_as_before("Edie", saved)
    for shown in board_for(edie).stories {
      reword(edie, shown.id, details => { details.summary = "More soon." })
    }

    expect enter(edie, "Cup final", "Local", "Blog") fails e and e.message == entered_twice
    _ = enter(edie, "Rates rise", "Economy", "Wire\u{fffc}\u{fffc}")
    open_voting(edie)
    publish(edie)
    expect todays_page().stories()
      == saved.map(details => Details { ..details, summary: "More soon." })
  })
}

test "a note from the form doesn't run together the words round a saved line break" {
  line_break = each("\n", "\r", "\r\n")
  play(() => {
    edie = start_today()
    enter_as_before("Edie", [story("Rates{line_break}rise", "Economy", "Post")])
    open_voting(edie)
    publish(edie)
    tab = edie.open_tab(todays_board)
    tab.click("Correct Rates rise")
    tab.type("Reason", "Only a note")
    tab.click("Publish correction")
    tab.visit("/")
    expect tab.texts(css("article h2")) == ["Rates rise"] and tab.count(css(".note")) == 1
  })
}
