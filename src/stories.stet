// The candidates for an edition, which curators enter, edit and remove.
import calls { Edit, Seen }
import time { Date }
import server/backend { Tx, User }
import ../share/story_text { Details }
import ./records { Story }
import ./spelling
import ./state { State }
import ./typed_words

// The whole edition is sent to every curator's screen, so it has to stay small.
const max_stories = 200

// A story as someone saw it when they chose to act on it. Their screen may be out of date, so the
// page passes this back in place of an id.
pub data SeenStory { day: Date, id: Text, details: Details }

pub data Suggestions { topics: List<Text>, sources: List<Text> }

const usual_topics: List<Text> = [
  "World", "Politics", "Business", "Science", "Health", "Climate", "Culture", "Sport", "Local",
]

// The topics and sources of the latest stories, for the form to offer.
export query suggestions(user: User, db: State) -> Suggestions {
  latest = db.latest_stories(user, max_stories).map(story => story.details)
  Suggestions {
    topics: spelling.distinct(latest.map(details => Text(details.topic)) + usual_topics),
    sources: spelling.distinct(latest.map(details => Text(details.source))),
  }
}

// Returns the new story's id.
export mutation add(user: User, edit db: State, edit tx: Tx, day: Date, details: Details) -> Text {
  _ = db.open_edition(user, day)
  others = db.stories_of(user, day).map(((_, story)) => story.details)
  if others.size >= max_stories {
    fail calls.invalid("This edition already has {max_stories} stories, which is all it can take.")
  }

  headline = typed_words.headline(details.headline, others)
  labeled = with_known_labels(others, Details { ..details, headline })

  // Each id sorts after the earlier ones, which keeps the stories in the order they were entered.
  id = tx.new_id()
  story = Story { details: labeled, author_id: tx.user_id, entered_at: tx.now }
  db.add_story(day, id, story)
  id
}

export mutation update(
  user: User,
  edit db: State,
  edit tx: Tx,
  day: Date,
  id: Text,
  change: Edit<Details>,
) -> Details {
  story = db.story_to_change(user, tx, day, id)
  others = db.stories_of(user, day).filter(row => row.0 != id).map(((_, other)) => other.details)
  var typed = change.over(story.details)

  // Words that are left as they are stay so, even those that only an earlier release allowed.
  if typed.headline != story.details.headline {
    typed.headline = typed_words.headline(typed.headline, others)
  }

  details = if story.as_first_voted is none {
    with_known_labels(others, typed, saved: story.details)
  } else {
    with_locked_labels(story.details, typed)
  }

  db.put_story(day, id, Story { ..story, details })
  details
}

export mutation remove(user: User, edit db: State, edit tx: Tx, seen: Seen<SeenStory>) {
  SeenStory { day, id, .. } = seen.value
  story = db.story_to_change(user, tx, day, id)
  seen.check_unchanged(SeenStory { day, id, details: story.details })
  if db.vote_count(user, day, id) > 0 {
    fail calls.forbidden("Someone has voted for this story, so it can't be removed.")
  }

  db.remove_story(day, id)
}

// Gives a new topic or source the spelling that the edition's other stories have.
fn with_known_labels(others: [Details], typed: Details, saved: Details? = none) -> Details {
  var details = copy typed
  if typed.topic != saved?.topic { details.topic = typed_words.topic(typed.topic, others) }
  if typed.source != saved?.source { details.source = typed_words.source(typed.source, others) }
  details
}

// Refuses another topic or source. Another spelling is the same one, and keeps the saved spelling.
fn with_locked_labels(saved: Details, typed: Details) -> Details {
  if spelling.likeness(typed.topic) != spelling.likeness(saved.topic)
      or spelling.likeness(typed.source) != spelling.likeness(saved.source) {
    fail calls.forbidden("Someone has voted for this story, so its topic and source are locked.")
  }

  Details { ..typed, topic: saved.topic, source: saved.source }
}
