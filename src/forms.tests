// What the forms in dialogs have in common.
import test_tabs { BrowserTab, css }
import server/scenarios
import ./main { play }
import ./newsroom { enter, open_voting, publish, start_today, todays_board }

fn check_footer(tab: BrowserTab, opener: Str, submit: Str, look: Str = "primary") {
  tab.click(opener)
  expect tab.texts(css("dialog footer button")) == ["Cancel", submit]
  expect tab.attribute(css("dialog footer button", text: submit), "class") == look
  tab.click("Cancel")
  expect tab.count(css("dialog")) == 0
}

test "each form has one button that sends it, and a Cancel that closes it"
    with scenarios, test_tabs {
  play(() => {
    edie = start_today()
    _ = enter(edie, "Rates rise", "Economy", "Post")
    tab = edie.open_tab("/people")
    check_footer(tab, "Invite someone", "Invite")
    tab.visit("/desk")
    check_footer(tab, "Start an edition", "Start")
    tab.visit(todays_board)
    check_footer(tab, "Change limits", "Save")
    check_footer(tab, "Add a story", "Enter story")
    check_footer(tab, "Edit Rates rise", "Save")
    check_footer(tab, "Dispute Rates rise", "Dispute story")

    open_voting(edie)
    publish(edie)
    tab.reload()
    check_footer(tab, "Correct Rates rise", "Publish correction")
    check_footer(tab, "Retract Rates rise", "Retract for good", look: "danger")
  })
}
