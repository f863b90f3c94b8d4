// What an editor can do about a story that's wrong. None of it changes a vote or fills a slot.
import calls { Seen }
import time { Date }
import server/backend { Tx, User }
import ../share/story_text { Details, Headline, Label, Words }
import ./paper { Page }
import ./records { Amendment, DisputeAction, DisputeStep, Grounds, Note, Story, max_corrections }
import ./spelling
import ./state { State }
import ./typed_words

// A story as an editor saw it. Its remedies are only ever added to, so their number says whether
// they've changed.
pub data Version { day: Date, id: Text, details: Details, remedy_count: Int }

// ## Before publishing

export mutation dispute(
  user: User,
  edit db: State,
  edit tx: Tx,
  seen: Seen<Version>,
  reason: Grounds,
) {
  claim if succeeds { adds_step(db, old db, seen.value, :raise(reason)) }

  story = db.story_to_dispute(user, tx, seen.value.day, seen.value.id)
  check_unchanged(seen, story, [])
  if story.is_disputed() { fail calls.forbidden("This story is already disputed.") }
  typed_words.check_reason(reason)
  add_step(edit db, tx, seen.value, story, :raise(reason))
}

export mutation lift_dispute(user: User, edit db: State, edit tx: Tx, seen: Seen<Version>) {
  claim if succeeds { adds_step(db, old db, seen.value, :lift) }

  story = db.story_to_dispute(user, tx, seen.value.day, seen.value.id)
  check_unchanged(seen, story, [])
  if not story.is_disputed() { fail calls.forbidden("This story isn't disputed.") }
  add_step(edit db, tx, seen.value, story, :lift)
}

fn add_step(edit db: State, tx: Tx, version: Version, story: Story, action: DisputeAction) {
  step = DisputeStep { action, editor_id: tx.user_id, at: tx.now }
  db.put_story(version.day, version.id, Story { ..story, disputes: story.disputes + [step] })
}

// ## After publishing

// To only add a note, pass the words that the story has now.
export mutation correct(
  user: User,
  edit db: State,
  edit tx: Tx,
  seen: Seen<Version>,
  words: Words,
  reason: Grounds,
) {
  claim if succeeds {
    any saved: Words {
      adds_note(db, old db, seen.value, :correction(saved), reason) and says_the_same(saved, words)
    }
  }

  day = seen.value.day
  (story, position) = db.story_to_amend(user, tx, day, seen.value.id)
  notes = db.notes_on(day, position)
  check_unchanged(seen, story, notes)
  check_not_retracted(notes)
  if notes.size >= max_corrections {
    fail calls.forbidden(
      "This story has had {max_corrections} corrections, which is all it can take."
    )
  }

  var page = Page(db, day, db.front_pages.get(day) else panic("the story ran"))
  current = page.places.remove(position).details() else panic("it hasn't been retracted")
  others = page.stories()
  headline = corrected_headline(current, others, words.headline)
  typed_source = words.source else fail typed_words.missing("source")
  source = corrected_source(current, others, typed_source, page.limits.per_source)
  typed_words.check_reason(reason)
  corrected = Words { ..words, headline, source }
  add_note(edit db, edit tx, day, position, :correction(corrected), reason)
}

export mutation retract(
  user: User,
  edit db: State,
  edit tx: Tx,
  seen: Seen<Version>,
  reason: Grounds,
) {
  claim if succeeds { adds_note(db, old db, seen.value, :retraction, reason) }

  day = seen.value.day
  (story, position) = db.story_to_amend(user, tx, day, seen.value.id)
  notes = db.notes_on(day, position)
  check_unchanged(seen, story, notes)
  check_not_retracted(notes)
  typed_words.check_reason(reason)
  add_note(edit db, edit tx, day, position, :retraction, reason)
}

fn check_not_retracted(notes: [Note]) {
  if records.retraction_among(notes) is not none {
    fail calls.forbidden("This story has been retracted, which is final.")
  }
}

fn add_note(
  edit db: State,
  edit tx: Tx,
  day: Date,
  position: Int,
  amendment: Amendment,
  reason: Grounds,
) {
  note = Note { id: tx.new_id(), amendment, reason, at: tx.now }
  db.add_note(tx, day, position, note)
}

// A headline that stays as it is always passes, since an earlier release checked for less.
fn corrected_headline(current: Details, others: [Details], typed: Headline) -> Headline {
  if typed == current.headline { return typed }
  typed_words.headline(typed, others, if_repeated: "Another story on that page has this headline.")
}

// A source that's left as it is keeps its spelling, even one that only an earlier release allowed.
fn corrected_source(current: Details, others: [Details], typed: Label, limit: Int) -> Label {
  claim if succeeds { is_spelling_of(result, typed) }
  claim if typed == current.source { succeeds and result == current.source }

  // A story only goes to another source if that has a slot left, under any of its spellings.
  claim if succeeds and spelling.likeness(result) != spelling.likeness(current.source) {
    others.count(other => spelling.likeness(other.source) == spelling.likeness(result)) < limit
  }

  if typed == current.source { return current.source }

  // Respelling its own source takes no slot, and the editor's spelling wins over other stories'.
  as_typed = typed_words.source_as_typed(typed)
  if spelling.likeness(as_typed) == spelling.likeness(current.source) { return as_typed }

  source = typed_words.source(typed, others)
  wanted = spelling.likeness(source)
  if others.count(other => spelling.likeness(other.source) == wanted) >= limit {
    fail calls.invalid(
      "That source has all the slots that it may take on this page. You can add a note instead.",
      field: "source",
    )
  }

  source
}

// ## What every remedy checks

fn check_unchanged(seen: Seen<Version>, story: Story, notes: [Note]) {
  remedy_count = story.disputes.size + notes.size
  current = Version { ..seen.value, details: story.details, remedy_count }
  message = "This story or its remedies have changed since you saw them. Go back and look again."
  seen.check_unchanged(current, message: message)
}

// ## What the claims mean
// The code above uses none of these, so that one slip can't change both.

// They're the words that were typed, apart from tidying the headline and spelling the source.
spec fn says_the_same(saved: Words, typed: Words) -> Bool {
  (saved.headline == typed.headline or saved.headline == spelling.tidied(typed.headline))
    and saved.summary == typed.summary
    and saved.link == typed.link
    and saved.source is some(source)
    and typed.source is some(name)
    and is_spelling_of(source, name)
}

// It's the name that was typed, tidied or as another story may spell it.
spec fn is_spelling_of(saved: Str, typed: Str) -> Bool {
  saved == spelling.tidied(typed) or spelling.likeness(saved) == spelling.likeness(typed)
}

// The story was as the editor saw it, and all that has changed is that it has this step.
spec fn adds_step(db: State, before: State, seen: Version, action: DisputeAction) -> Bool {
  db.differs_only_in_disputes(before, seen.day, seen.id)
    and before.saved_story(seen.day, seen.id) is some(was)
    and was.details == seen.details
    and was.disputes.size == seen.remedy_count
    and db.saved_story(seen.day, seen.id) is some(story)
    and story.disputes.size == was.disputes.size + 1
    and story.disputes.last()?.action == action
}

// The story was as the editor saw it, and all that has changed is that its place on the page has
// this note.
spec fn adds_note(
  db: State,
  before: State,
  seen: Version,
  amendment: Amendment,
  reason: Grounds,
) -> Bool {
  db.differs_only_in_notes(before)
    and before.saved_story(seen.day, seen.id) is some(story)
    and story.details == seen.details
    and db.front_pages.row(seen.day) is some(page)
    and any position in 0..page.stories.size {
      earlier = before.notes.row((seen.day, position)) else []
      page.stories[position] == seen.details
        and story.disputes.size + earlier.size == seen.remedy_count
        and db.notes.differs_only_at(before.notes, (seen.day, position))
        and db.notes.row((seen.day, position)) is some(notes)
        and notes.size == earlier.size + 1
        and notes.last()?.amendment == amendment
        and notes.last()?.reason == reason
    }
}
