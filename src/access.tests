import calls { Edit }
import time { Date }
import server/access_test { Customer }
import server/scenarios { Reply, TestClient, anonymous }
import server/two_worlds
import ../share/story_text { Details }
import ./account { signed_in }
import ./main { play }
import ./newsroom {
  board_for, correct, correct_source, curator, dispute, enter, lift_dispute, march, open_voting,
  publish, publish_one_story, retract, reword, second_editor, seen_story, start_today, story, today,
  usual_limits, vote,
}
import ./records { Limits }
import ./people { invited }
import ./editions
import ./stories
import ./votes

// This fails if a curator can change what's another's, or use what's only for editors. It finds
// each export by itself, and those that are listed here are meant to be shared.
test "each route keeps users apart" with scenarios {
  set_time_limit(5m)
  access_test.run(play_with_edition, set_up_users, [
    :shared("/_calls/account/join"),
    :shared("/_calls/reset/*"),
    :shared("/_calls/editions/list"),
    :shared("/_calls/board/show"),
    :shared("/_calls/paper/*"),
    :shared("/_calls/publishing/preview"),
    :shared("/_calls/publishing/waits_until"),
    :shared("/_calls/votes/*"),
    :shared("/_calls/stories/add"),
    :shared("/_calls/stories/suggestions"),
  ])
}

// The test above lets a `:shared` route send anything. This one plays a scene twice, changing only
// a secret, and fails if any route then sends an outsider something different.
test "only an editor can tell what a curator's email address is" with scenarios {
  set_time_limit(5m)
  two_worlds.run(play_with_edition, worlds => {
    (admin, (bo, _)) = (signed_in("admin"), invited("bo"))
    _ = worlds.secretly_either(
      owner: admin,
      outsiders: [bo, anonymous()],
      () => admin.post_call(Server.people.invite("Ann", "ann@example.com", :curator)),
      () => admin.post_call(Server.people.invite("Ann", "amy@example.com", :curator)),
    )

    // The test can't make up a valid edit by itself.
    reword(bo, enter(bo, "Rates rise", "Economy", "Post"), details => { details.source = "Wire" })
    expect correct(bo, "Rates rise", "Rates hold", "We misread it") fails e and e.kind is :forbidden
  })
}

test "a visitor learns nothing of the votes, or of a story that didn't run" with scenarios {
  set_time_limit(5m)
  is_published = each(true, false)
  two_worlds.run(play, worlds => {
    editor = start_today(Limits { slots: 1, per_topic: 1, per_source: 1 })
    lead = enter(editor, "Rates rise", "Economy", "Post")
    open_voting(editor)
    _ = worlds.secretly(owner: editor, outsiders: [anonymous()], () => {
      vote(editor, lead)
      editor.post_call(Server.stories.add(today, story("Rents fall", "Housing", "Wire")))
    })

    if is_published { publish(editor) }
  })
}

// privacy.stet proves this of the queries that it lists. This finds every route by itself, so it
// also covers one that's added later. The worlds have the same published pages, and little else.
test "a visitor learns nothing of the curators, or of editions that aren't published"
    with scenarios {
  set_time_limit(5m)
  two_worlds.run(play, worlds => {
    editor = start_today(Limits { slots: 2, per_topic: 1, per_source: 1 })
    (lead, second) = (
      enter(editor, "Rates rise", "Economy", "Post"),
      enter(editor, "Comet sighted", "Science", "Wire"),
    )
    open_voting(editor)
    publish_one_story(editor, march(3))

    // They join in both worlds, since the outsider tries every password that the scene uses.
    (ann, bo) = (curator("Ann"), curator("Bo"))
    _ = worlds.secretly(owner: editor, outsiders: [anonymous()], () => {
      _ = ann.send(Server.account.rename(Edit.of("Ann", "Annabel")))
      _ = editor.send(Server.people.invite("Cy", "cy@example.com", :curator))
      crowded_out = enter(ann, "Rents fall", "Economy", "Herald")
      _ = enter(bo, "Ferry fares rise", "Local", "Times")
      for id in [copy lead, copy second, copy crowded_out] { vote(ann, id) }
      for id in [copy lead, crowded_out] { vote(bo, id) }

      // One is between the published days, and the other is the latest of all.
      for day in [march(2), march(4)] {
        editor.send(Server.editions.start(day, usual_limits))
        _ = bo.send(Server.stories.add(day, story("Mayor resigns", "Politics", "Post")))
      }

      open_voting(editor, day: march(4))
      editor.post_call(Server.account.rename(Edit.of("Edie", "Edith")))
    })

    publish(editor)
  })
}

// The worlds differ in everything that's said of a story but its notice.
test "a visitor learns nothing of a withheld or a retracted story" with scenarios {
  set_time_limit(5m)
  is_withheld = each(true, false)
  two_worlds.run(play, worlds => {
    (edie, ed) = (start_today(), second_editor())
    open_voting(edie)
    _ = worlds.secretly_either(
      owner: edie,
      outsiders: [anonymous()],
      () => run_ill_fated(edie, story("Mayor arrested", "Politics", "Blog"), is_withheld, 0),
      () => run_ill_fated(ed, story("Comet sighted", "Science", "Wire"), is_withheld, 2),
    )

    // The notice shows its time, so the same client has to send this in both worlds.
    if not is_withheld {
      retract(edie, board_for(edie).stories[0].details.headline, "Untrue")
    }
  })
}

// Publishes a story ahead of another, and either withholds it or corrects it some number of times.
fn run_ill_fated(editor: TestClient, lost: Details, is_withheld: Bool, corrections: Int) -> Reply {
  reply = editor.post_call(Server.stories.add(today, lost))
  _ = enter(editor, "Rates rise", "Economy", "Post")
  if is_withheld { dispute(editor, lost.headline, "Not so: {lost.topic}") }
  publish(editor)
  if not is_withheld {
    for _ in 0..corrections {
      correct(editor, lost.headline, "Plane sighted", "It was a plane")
      correct_source(editor, lost.headline, "Gazette", "It was their plane")
    }
  }

  reply
}

// List what a lower role may use after `except`, so that a route that's added later is refused too.
const only_for_admins = """
  /_calls/people/* except /_calls/people/list /_calls/people/invite /_calls/people/withdraw
  /_calls/people/set_disabled
  """

fn play_with_edition(scene: fn()) {
  play(() => {
    admin = signed_in("admin")
    admin.send(Server.editions.start(today, usual_limits))
    open_voting(admin)
    scene()
  })
}

// This is called for each of two users, on one server. If the test can't make an export work, it
// prints a line to add here, and a release waits for that.
fn set_up_users(name: Str) -> Customer {
  (user, signed_out, admin) = (curator(name), curator("old-{name}"), signed_in("admin"))
  expect signed_out.post("/_calls/sign_out", "").status() == 204
  ((clerk, _), (leaver, leaver_id)) =
    (invited("clerk-{name}", :editor), invited("left-{name}", :editor))
  id = enter(user, "News from {name}", "World", "Wire")
  reword(user, id, details => { details.summary = "Written by {name}" })
  user.send(Server.stories.remove(seen_story(user, enter(user, "Slip by {name}", "World", "Wire"))))
  vote(user, id)
  user.send(Server.votes.take_back(today, id))
  run_an_edition(admin, march(if name == access_test.names[0] { 4 } else { 5 }))
  Customer {
    people: [user],
    staff: [copy admin, copy clerk],  // They may see every user's data.
    staff_only: [
      "/_calls/people/*", "/_calls/editions/start", "/_calls/editions/set_limits",
      "/_calls/editions/open_voting", "/_calls/editions/delete", "/_calls/publishing/publish",
      "/_calls/remedies/*",
    ],
    refused: [(signed_out, "/_calls/account/my_name"), (clerk, only_for_admins)],
    leavers: [(leaver, admin.new_call(Server.people.set_disabled(leaver_id, true)))],
  }
}

// This shows the test how each of an editor's calls works.
fn run_an_edition(editor: TestClient, day: Date) {
  editor.send(Server.editions.start(day, usual_limits))
  editor.send(Server.editions.delete(day))
  editor.send(Server.editions.start(day, usual_limits))
  _ = editor.send(Server.editions.set_limits(day, Edit.of(usual_limits, usual_limits)))
  _ = editor.send(Server.stories.add(day, story("Rates rise", "Economy", "Post")))
  dispute(editor, "Rates rise", "They fell", day: day)
  lift_dispute(editor, "Rates rise", day: day)
  open_voting(editor, day: day)
  publish(editor, day: day)
  correct(editor, "Rates rise", "Rates hold", "We misread it", day: day)
  retract(editor, "Rates rise", "We couldn't confirm it", day: day)
}
