// A question may stay open while its answer's meaning changes, and while its reader is signed out.
import test_tabs { BrowserTab, css }
import server/scenarios { TestClient, anonymous, becomes_true, move_clock, wait }
import ./account { sign_in_by_form, signed_in }
import ./main { play }
import ./newsroom { board_for, dispute, id_of, mayor_day, second_editor, today, todays_board, vote }
import ./paper

with scenarios, test_tabs

type Ending = new_password | ran_out

// Ends Edie's sessions, and returns her password.
fn sign_out_edie(ending: Ending) -> Text {
  if ending is :ran_out {
    move_clock(721h)  // A session lasts 30 days.
    return "a-password"
  }

  signed_in("edie").send(Server.account.change_password("a-password", "another-password"))
  "another-password"
}

fn sign_in_again(tab: BrowserTab, password: Str) {
  expect becomes_true(2m, () => tab.is_visible("Your session has ended."))
  sign_in_by_form(tab, "edie", password)
  wait(2s)
}

fn published_headlines() -> List<Text> {
  anonymous().send(Server.paper.on_day(today)).page.stories().map(story => Text(story.headline))
}

fn ask_to_publish(edie: TestClient) -> BrowserTab {
  tab = edie.open_tab("{todays_board}/preview")
  tab.click("Publish this page")
  tab
}

test "a question from before the editor was signed out doesn't withhold a story" {
  play(() => {
    (tab, _) = (ask_to_publish(mayor_day().edie), second_editor())
    password = sign_out_edie(each(:new_password, :ran_out))
    dispute(signed_in("ed"), "Mayor arrested", "Police deny it")
    sign_in_again(tab, password)
    tab.click("Publish")
    expect board_for(signed_in("ed")).stage is :voting
    expect tab.has_text(css("body"), "has changed since")

    tab.click("Publish this page")
    expect tab.has_text(css("dialog"), "“Mayor arrested” is disputed, and will be withheld")
    tab.click("Publish")
    expect published_headlines() == ["Rates rise", "Cup final"]
  })
}

test "a question from before the editor was signed out doesn't publish new votes" {
  play(() => {
    tab = ask_to_publish(mayor_day().edie)
    password = sign_out_edie(each(:new_password, :ran_out))
    for voter in ["ann", "bo", "cy"].map(name => signed_in(name)) {
      vote(voter, id_of(voter, "Comet sighted"))
    }

    sign_in_again(tab, password)
    tab.click("Publish")
    expect board_for(signed_in("ann")).stage is :voting

    tab.click("Publish this page")
    tab.click("Publish")
    expect published_headlines() == ["Mayor arrested", "Comet sighted", "Rates rise"]
  })
}

test "if nothing changed while the editor was signed out, their answer stands" {
  play(() => {
    tab = ask_to_publish(mayor_day().edie)
    sign_in_again(tab, sign_out_edie(each(:new_password, :ran_out)))
    tab.click("Publish")
    expect published_headlines() == ["Mayor arrested", "Rates rise", "Cup final"]
  })
}
