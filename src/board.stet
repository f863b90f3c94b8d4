// One edition as the newsroom sees it: its stories, their votes, and where each one stands.
import time { Date }
import server/backend { User }
import ./account
import ./lineup { Candidate, Limit, Lineup }
import ./records { Details, Limits, Stage }
import ./roles
import ./state { State }

// A limit that kept a story off the page, and the slots of the stories that had filled it.
pub data Reason { limit: Limit, slots: List<Int> }

pub data Explanation { reasons: List<Reason>, votes_short: Int }

// Slots count from 1.
pub type Standing = selected(slot: Int) | skipped(Explanation)

pub data BoardStory {
  key id: Text,
  details: Details,
  author: Text,
  entered_at: Moment,
  entry: Int,  // its place in the order that the stories were entered
  as_first_voted: Details?,
  voters: List<Text>,  // by name, in alphabetical order
  standing: Standing,
  has_my_vote: Bool,
  may_edit: Bool,
  may_remove: Bool,
}

// The stories are in order of support, so the selected ones are in the order of their slots.
pub data Board {
  day: Date,
  stage: Stage,
  limits: Limits,
  stories: List<BoardStory>,
  voter_count: Int,
  may_manage: Bool,
}

export query show(user: User, db: State, day: Date) -> Board {
  edition = db.edition(user, day)
  is_open = edition.stage is not :published
  rows = db.stories_of(user, day)
  candidates = db.candidates_of(user, day, rows)
  filled = lineup.fill(candidates, edition.limits)
  stories = lineup.by_support(candidates).map(candidate => {
    (id, story) = rows[candidate.entry]
    voter_ids = db.voter_ids(user, day, id)
    may_edit = is_open and state.may_change_story(user.id, user.role, story)
    BoardStory {
      id,
      details: story.details,
      author: account.name_of(db, story.author_id),
      entered_at: story.entered_at,
      entry: candidate.entry,
      as_first_voted: story.as_first_voted,
      voters: voter_ids.map(voter_id => account.name_of(db, voter_id)).sorted(),
      standing: standing_of(candidate, filled),
      has_my_vote: voter_ids.has(user.id),
      may_edit,
      may_remove: may_edit and voter_ids.is_empty(),
    }
  })

  Board {
    day,
    stage: edition.stage,
    limits: edition.limits,
    stories,
    voter_count: db.voter_count(user, day),
    may_manage: is_open and roles.is_editor(user.role),
  }
}

fn standing_of(story: Candidate, filled: Lineup) -> Standing {
  skipped = filled.skipped.first_where(other => other.story.entry == story.entry)
    else return :selected(slot_of(story, filled))

  reasons = skipped.reasons.map(reason => {
    Reason { limit: reason.limit, slots: reason.holders.map(holder => slot_of(holder, filled)) }
  })

  :skipped(Explanation { reasons, votes_short: skipped.votes_short() })
}

fn slot_of(story: Candidate, filled: Lineup) -> Int {
  position = filled.page.find_where(other => other.entry == story.entry)
  (position else panic("a story that isn't skipped is on the page")) + 1
}
