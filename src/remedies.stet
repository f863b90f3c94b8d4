// What an editor can do about a story that's wrong. None of it changes a vote or fills a slot.
import calls { Seen }
import time { Date }
import server/backend { Tx, User }
import ./records { Details, DisputeAction, DisputeStep, Grounds, Story }
import ./spelling
import ./state { State }

// A story as an editor saw it. Its remedies are only ever added to, so their number says whether
// they've changed.
pub data Version { day: Date, id: Text, details: Details, remedy_count: Int }

export mutation dispute(
  user: User,
  edit db: State,
  edit tx: Tx,
  seen: Seen<Version>,
  reason: Grounds,
) {
  story = db.story_to_dispute(user, tx, seen.value.day, seen.value.id)
  check_unchanged(seen, story)
  if story.is_disputed() { fail calls.forbidden("This story is already disputed.") }
  check_reason(reason)
  add_step(edit db, tx, seen.value, story, :raise(reason))
}

export mutation lift_dispute(user: User, edit db: State, edit tx: Tx, seen: Seen<Version>) {
  story = db.story_to_dispute(user, tx, seen.value.day, seen.value.id)
  check_unchanged(seen, story)
  if not story.is_disputed() { fail calls.forbidden("This story isn't disputed.") }
  add_step(edit db, tx, seen.value, story, :lift)
}

fn add_step(edit db: State, tx: Tx, version: Version, story: Story, action: DisputeAction) {
  step = DisputeStep { action, editor_id: tx.user_id, at: tx.now }
  db.put_story(version.day, version.id, Story { ..story, disputes: story.disputes + [step] })
}

fn check_unchanged(seen: Seen<Version>, story: Story) {
  current = Version { ..seen.value, details: story.details, remedy_count: story.disputes.size }
  message = "This story or its remedies have changed since you saw them. Go back and look again."
  seen.check_unchanged(current, message: message)
}

fn check_reason(reason: Grounds) {
  if spelling.looks_empty(reason) { fail calls.invalid("Enter a reason.", field: "reason") }
}
