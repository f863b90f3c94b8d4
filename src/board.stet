// One edition as the newsroom sees it.
import time { Date }
import server/backend { User }
import ./account
import ./records { Details, Limits, Stage }
import ./roles
import ./state { State }

pub data BoardStory {
  key id: Text,
  details: Details,
  author: Text,
  entered_at: Moment,
  as_first_voted: Details?,
  voters: List<Text>,  // by name, in alphabetical order
  has_my_vote: Bool,
  may_edit: Bool,
  may_remove: Bool,
}

// The stories are in the order that they were entered.
pub data Board {
  day: Date,
  stage: Stage,
  limits: Limits,
  stories: List<BoardStory>,
  may_manage: Bool,
}

export query show(user: User, db: State, day: Date) -> Board {
  edition = db.edition(user, day)
  is_open = edition.stage is not :published
  stories = db.stories_of(user, day).map(((id, story)) => {
    voter_ids = db.voter_ids(user, day, id)
    may_edit = is_open and state.may_change_story(user.id, user.role, story)
    BoardStory {
      id,
      details: story.details,
      author: account.name_of(db, story.author_id),
      entered_at: story.entered_at,
      as_first_voted: story.as_first_voted,
      voters: voter_ids.map(voter_id => account.name_of(db, voter_id)).sorted(),
      has_my_vote: voter_ids.has(user.id),
      may_edit,
      may_remove: may_edit and voter_ids.is_empty(),
    }
  })

  Board {
    day,
    stage: edition.stage,
    limits: edition.limits,
    stories,
    may_manage: is_open and roles.is_editor(user.role),
  }
}
