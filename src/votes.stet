// A curator votes for every story that they'd run. Each call says what they want, and isn't a
// toggle, so one that's repeated or comes from a second device changes nothing.
import calls { Seen }
import time { Date }
import server/backend { Tx, User }
import ./records { Story, Vote }
import ./state { State }
import ./stories { SeenStory }

// The vote is for the story that they saw. Otherwise it could lock a topic that had just changed.
export mutation cast(user: User, edit db: State, edit tx: Tx, seen: Seen<SeenStory>) {
  spec shown = seen.value
  claim succeeds
    == ((old db).saved_edition(shown.day)?.stage == :voting
      and (old db).saved_story(shown.day, shown.id)?.details == shown.details)
  claim if succeeds { db.has_vote(shown.day, shown.id, tx.user_id) }

  SeenStory { day, id, .. } = seen.value
  story = db.story_to_vote_on(user, day, id)
  seen.check_unchanged(SeenStory { day, id, details: story.details })
  if story.as_first_voted is none {
    db.put_story(day, id, Story { ..story, as_first_voted: story.details })
  }

  db.add_vote(tx, day, id, Vote { cast_for: story.details })
}

export mutation take_back(user: User, edit db: State, edit tx: Tx, day: Date, id: Text) {
  claim succeeds
    == ((old db).saved_edition(day)?.stage == :voting and (old db).saved_story(day, id) is not none)
  claim if succeeds { not db.has_vote(day, id, tx.user_id) }

  _ = db.story_to_vote_on(user, day, id)
  db.remove_vote(tx, day, id)
}
