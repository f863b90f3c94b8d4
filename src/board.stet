// One edition as the newsroom sees it.
import time { Date }
import server/backend { User }
import ./account
import ./records { Details, Limits, Stage }
import ./roles
import ./state { State }

pub data BoardStory {
  key id: Text,
  details: Details,
  author: Text,
  entered_at: Moment,
  may_edit: Bool,
}

// The stories are in the order that they were entered.
pub data Board {
  day: Date,
  stage: Stage,
  limits: Limits,
  stories: List<BoardStory>,
  may_manage: Bool,
}

export query show(user: User, db: State, day: Date) -> Board {
  edition = db.edition(user, day)
  is_open = edition.stage is not :published
  stories = db.stories_of(user, day).map(((id, story)) => BoardStory {
    id,
    details: story.details,
    author: account.name_of(db, story.author_id),
    entered_at: story.entered_at,
    may_edit: is_open and state.may_change_story(user.id, user.role, story),
  })

  Board {
    day,
    stage: edition.stage,
    limits: edition.limits,
    stories,
    may_manage: is_open and roles.is_editor(user.role),
  }
}
