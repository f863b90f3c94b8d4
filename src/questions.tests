// A question may stay open while its answer's meaning changes, and while its reader is signed out.
import calls { Edit }
import test_tabs { BrowserTab, css }
import server/scenarios { TestClient, anonymous, becomes_true, kill, move_clock, start, wait }
import ./account { sign_in_by_form, signed_in }
import ./main { play }
import ./editions
import ./newsroom {
  board_for, dispute, enter, lift_dispute, mayor_day, published_headlines, reword, second_editor,
  start_today, story_id, today, todays_board, usual_limits, vote,
}
import ./paper
import ./publishing
import ./records { Limits }
import ./votes

with scenarios, test_tabs

type Ending = new_password | ran_out

// Ends Edie's sessions, and returns her password.
fn sign_out_edie(ending: Ending) -> Text {
  if ending is :ran_out {
    move_clock(721h)  // A session lasts 30 days.
    return "a-password"
  }

  signed_in("edie").send(Server.account.change_password("a-password", "another-password"))
  "another-password"
}

fn sign_in_again(tab: BrowserTab, password: Str) {
  expect becomes_true(2m, () => tab.is_visible("Your session has ended."))
  sign_in_by_form(tab, "edie", password)
  wait(2s)
}

fn ask_to_publish(edie: TestClient) -> BrowserTab {
  tab = edie.open_tab("{todays_board}/preview")
  tab.click("Publish this page")
  tab
}

test "a question from before the editor was signed out doesn't withhold a story" {
  play(() => {
    (tab, _) = (ask_to_publish(mayor_day().edie), second_editor())
    password = sign_out_edie(each(:new_password, :ran_out))
    dispute(signed_in("ed"), "Mayor arrested", "Police deny it")
    sign_in_again(tab, password)
    tab.click("Publish")
    expect board_for(signed_in("ed")).stage is :voting
    expect tab.has_text(css("body"), "has changed since")

    tab.click("Publish this page")
    expect tab.has_text(css("dialog"), "“Mayor arrested” is disputed, and will be withheld")
    tab.click("Publish")
    expect published_headlines() == ["Rates rise", "Cup final"]
  })
}

test "a question from before the editor was signed out doesn't publish new votes" {
  play(() => {
    tab = ask_to_publish(mayor_day().edie)
    password = sign_out_edie(each(:new_password, :ran_out))
    for voter in ["ann", "bo", "cy"].map(name => signed_in(name)) {
      vote(voter, story_id(voter, "Comet sighted"))
    }

    sign_in_again(tab, password)
    tab.click("Publish")
    expect board_for(signed_in("ann")).stage is :voting

    tab.click("Publish this page")
    tab.click("Publish")
    expect published_headlines() == ["Mayor arrested", "Comet sighted", "Rates rise"]
  })
}

test "an editor who cancels the old question is asked about the page as it is now" {
  play(() => {
    (tab, _) = (ask_to_publish(mayor_day().edie), second_editor())
    password = sign_out_edie(each(:new_password, :ran_out))
    dispute(signed_in("ed"), "Mayor arrested", "Police deny it")
    sign_in_again(tab, password)
    tab.click("Cancel")
    tab.click("Publish this page")
    expect tab.has_text(css("dialog"), "“Mayor arrested” is disputed, and will be withheld")
    tab.click("Publish")
    expect published_headlines() == ["Rates rise", "Cup final"]
  })
}

test "if nothing changed while the editor was signed out, their answer stands" {
  play(() => {
    tab = ask_to_publish(mayor_day().edie)
    sign_in_again(tab, sign_out_edie(each(:new_password, :ran_out)))
    tab.click("Publish")
    expect published_headlines() == ["Mayor arrested", "Rates rise", "Cup final"]
  })
}

// ## Whatever happens while a question is open

type Absence = stays | signed_out(Ending) | offline | server_restarts

fn each_absence() -> Absence {
  each(:stays, :signed_out(:new_password), :signed_out(:ran_out), :offline, :server_restarts)
}

// Keeps Edie's tab from hearing of what happens `meanwhile`, until that's over.
fn while_away(tab: BrowserTab, absence: Absence, meanwhile: fn()) {
  match absence {
    :stays => meanwhile()
    :signed_out(ending) => {
      password = sign_out_edie(ending)
      meanwhile()
      sign_in_again(tab, password)
    }
    :offline => {
      tab.set_network(:offline)
      meanwhile()
      tab.set_network(:ok)
    }
    :server_restarts => {
      kill()
      start([])
      meanwhile()
    }
  }

  wait(1m)
}

type Pick = Int where 0 <= it <= 4
type Change = vote(Pick) | dispute(Pick) | reword(Pick)

// A vote or a dispute that's already there is taken back.
fn make_change(ed: TestClient, change: Change) {
  :vote(pick) | :dispute(pick) | :reword(pick) = change
  story = copy board_for(ed).stories[pick]
  match change {
    :vote(_) if story.has_my_vote => ed.send(Server.votes.take_back(today, story.id))
    :vote(_) => vote(ed, story.id)
    :dispute(_) if story.history.status is none => dispute(ed, story.details.headline, "Untrue")
    :dispute(_) => lift_dispute(ed, story.details.headline)
    :reword(_) => reword(ed, story.id, details => { details.summary = "{details.summary}More. " })
  }
}

test "what's published is the page that the editor was last asked about" (
  earlier: Change?,
  changes: [Change; 2],
) {
  set_time_limit(3m)
  absence = each_absence()
  play(() => {
    (edie, ed) = (mayor_day().edie, second_editor())
    if earlier is some(change) { make_change(ed, change) }
    (tab, asked) = (ask_to_publish(edie), ed.send(Server.publishing.preview(today)))
    var has_changed = false
    while_away(tab, absence, () => {
      other = signed_in("ed")
      for change in changes {
        make_change(other, change)
        if other.send(Server.publishing.preview(today)) != asked { has_changed = true }
      }
    })

    latest = signed_in("ed").send(Server.publishing.preview(today))
    tab.click("Publish")
    if anonymous().send(Server.paper.latest()) is some(issue) {
      expect latest == asked and issue.page == asked.page
      return
    }

    expect has_changed
    if latest.page.places.is_empty() { return }
    tab.click("Publish this page")
    for story in latest.withheld { expect tab.has_text(css("dialog"), story.headline) }
    tab.click("Publish")
    expect anonymous().send(Server.paper.latest())?.page == latest.page
  })
}

test "no other question's answer is taken for limits or a story that it didn't name" {
  set_time_limit(2m)
  absence = each_absence()
  (ask, answer) =
    each(("Open voting", "Lock the limits and open voting"), ("Remove Rates rise", "Remove story"))
  play(() => {
    edie = start_today()
    id = enter(edie, "Rates rise", "Economy", "Post")
    tab = edie.open_tab(todays_board)
    tab.click(ask)
    while_away(tab, absence, () => {
      (admin, limits) = (signed_in("admin"), Limits { ..usual_limits, slots: 9 })
      _ = admin.send(Server.editions.set_limits(today, Edit.of(usual_limits, limits)))
      reword(admin, id, details => { details.headline = "Rates fall" })
    })

    tab.click(answer)
    board = board_for(signed_in("admin"))
    expect board.stage is :gathering and board.stories.size == 1
  })
}
