// No mark that sets the direction of text turns the app's own words backward.
import test_tabs { css }
import server/scenarios { wait }
import ./main { play }
import ./newsroom {
  dispute, enter, enter_as_before, on_board, open_voting, reword, start_today, story, todays_board,
}

with scenarios, test_tabs

test "a mark in a saved headline stays out of the warning that it will be withheld" {
  play(() => {
    edie = start_today()
    enter_as_before([
      story("Cup final\u{202e}", "Sport", "Post"),
      story("Rates rise", "Economy", "AP"),
    ])
    open_voting(edie)
    dispute(edie, "Cup final\u{202e}", "Untrue")
    tab = edie.open_tab("{todays_board}/preview")
    warning = "“Cup final” is disputed, and will be withheld for good."
    expect tab.texts(css(".withholding")) == [warning]
    tab.click("Publish this page")
    expect tab.has_text(css("dialog"), "{warning} It leaves 3 slots empty.")
    tab.click("Publish")
    expect on_board(edie, "Cup final\u{202e}").history.status == :withheld
  })
}

test "a mark in someone else's summary doesn't turn round the choice between theirs and mine" {
  play(() => {
    edie = start_today()
    id = enter(edie, "Cup final", "Sport", "Post")
    tab = edie.open_tab(todays_board)
    tab.click("Edit Cup final")
    tab.type("Summary (optional)", "On Friday.")
    reword(edie, id, details => { details.summary = "On Monday.\u{202e}" })
    wait(2s)
    tab.click("Save")
    expect tab.bounding_box("Keep mine").x < tab.bounding_box("Use theirs").x
    expect tab.texts(css(".field-error > span"))
      == ["While you were editing, this changed to: On Monday.\u{202e}"]
  })
}
