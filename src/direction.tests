// No mark that sets the direction of text turns the app's own words backward.
import test_tabs { BrowserTab, css }
import server/scenarios { wait }
import ../share/story_text { Details, Words }
import ./earlier_releases { enter_as_before, rename_as_before }
import ./main { play }
import ./newsroom {
  board_for, curator, dispute, enter, on_board, open_voting, publish, retract, reword, start_today,
  story, todays_board, version_of, vote,
}
import ./people { disable }
import ./records { Limits }
import ./remedies

with scenarios, test_tabs

test "a mark in a saved headline stays out of the warning that it will be withheld" {
  play(() => {
    edie = start_today()
    enter_as_before("Edie", [
      story("Cup final\u{202e}", "Sport", "Post"),
      story("Rates rise", "Economy", "AP"),
    ])
    open_voting(edie)
    dispute(edie, "Cup final\u{202e}", "Untrue")
    tab = edie.open_tab("{todays_board}/preview")
    warning = "“Cup final” is disputed, and will be withheld for good."
    expect tab.texts(css(".withholding")) == [warning]
    tab.click("Publish this page")
    expect tab.has_text(css("dialog"), "{warning} It leaves 3 slots empty.")
    tab.click("Publish")
    expect on_board(edie, "Cup final\u{202e}").history.status == :withheld
  })
}

test "a mark in someone else's summary doesn't turn round the choice between theirs and mine" {
  play(() => {
    edie = start_today()
    id = enter(edie, "Cup final", "Sport", "Post")
    tab = edie.open_tab(todays_board)
    tab.click("Edit Cup final")
    tab.type("Summary (optional)", "On Friday.")
    reword(edie, id, details => { details.summary = "On Monday.\u{202e}" })
    wait(2s)
    tab.click("Save")
    expect tab.bounding_box("Keep mine").x < tab.bounding_box("Use theirs").x
    expect tab.texts(css(".field-error > span"))
      == ["While you were editing, this changed to: On Monday.\u{202e}"]
  })
}

// ## Every text, on every screen

// A mark's effect lasts to the end of its block. Each of these is a block of its own, and ends with
// the one text in it that someone typed.
const ends_of_blocks = """
  .story > h3, .summary, .topic, .source, .earlier p, .grounds, .new-words, .miniature a,
  .shares .name, .field-error > span, td, .account-link > .wide-only, .kicker, article h2,
  .standfirst, .credit, .note, .archived li, .listed-note h3
  """

fn check_screen(tab: BrowserTab, mark: Str) {
  marked = tab.texts(css(ends_of_blocks)).count(text => text.ends_with(mark))
  expect tab.texts(css("body"))[0].split_text(mark).list().size - 1 == marked
}

fn check_dialog(tab: BrowserTab, opener: Str, mark: Str) {
  tab.click(opener)
  check_screen(tab, mark)
  tab.click("Cancel")
}

// The second mark begins by closing any isolate that it's put in, such as a <bdi>.
test "a mark is only ever drawn where none of the app's words follow it" {
  set_time_limit(2m)
  mark = each("\u{202e}", "\u{2069}\u{202e}", "\u{202b}", "\u{2067}", "\u{200f}")
  play(() => {
    edie = start_today(Limits { slots: 3, per_topic: 1, per_source: 1 })
    (ann, mal) = (curator("Ann"), curator("Mal"))
    for name in ["Edie", "Ann", "Mal"] { rename_as_before(name, "{name}{mark}") }
    enter_as_before("Ann", [("A", 1), ("B", 2), ("C", 3), ("D", 1)].map(((headline, label)) => {
      Details {
        ..story("{headline}{mark}", "Topic {label}{mark}", "Source {label}{mark}"),
        summary: "Summary{mark}",
        link: "https://example.com/{mark}",
      }
    }))

    open_voting(edie)
    lead = copy board_for(edie).stories[0].id
    for voter in [copy edie, copy ann, mal] { vote(voter, lead) }
    reword(ann, lead, details => { details.summary = "Reworded{mark}" })
    disable(edie, "Mal")
    dispute(edie, "C{mark}", "Untrue{mark}")

    tab = edie.open_tab("/people")
    tab.click("Change ann@example.com")
    check_dialog(tab, "Disable", mark)
    tab.visit("{todays_board}/preview")
    check_dialog(tab, "Publish this page", mark)
    tab.visit(todays_board)
    tab.click("Edited since its first vote")
    for action in ["Dispute", "Remove"] { check_dialog(tab, "{action} D{mark}", mark) }
    tab.click("Edit A{mark}")
    tab.type("Summary (optional)", "Mine")
    tab.type("Link (optional)", "https://example.com/mine")
    reword(ann, lead, it => {
      (it.summary, it.link) = ("Hers{mark}", "https://example.org/{mark}")
    })

    wait(2s)
    check_dialog(tab, "Save", mark)

    publish(edie)
    seen = version_of(edie, "B{mark}")
    words = Words { ..seen.value.details.words(), summary: "Corrected{mark}" }
    edie.send(Server.remedies.correct(seen, words, "A slip{mark}"))
    tab.visit(todays_board)
    for action in ["Correct", "Retract"] { check_dialog(tab, "{action} B{mark}", mark) }
    for is_retracted in [false, true] {
      if is_retracted { retract(edie, "B{mark}", "Untrue{mark}") }
      for address in ["/", "/archive", "/corrections", "/desk", "/account", todays_board] {
        tab.visit(address)
        check_screen(tab, mark)
      }
    }
  })
}
