// A story's remedies as the newsroom sees them.
import time { Date }
import ./account
import ./records { Story }
import ./state { State }

pub type Action = disputed(reason: Text) | lifted

pub data Remedy { action: Action, editor: Text, at: Moment }

// What its remedies have made of a story.
pub type Status = disputed | withheld

// The remedies are in the order that they were made.
pub data History { remedies: List<Remedy>, status: Status? }

pub fn of(db: State, day: Date, story: Story, is_selected: Bool) -> History {
  status: Status? = if not story.is_disputed() {
    none
  } else if is_selected and db.front_pages.has(day) {
    :withheld
  } else {
    :disputed
  }

  History { remedies: disputes(db, story), status }
}

fn disputes(db: State, story: Story) -> List<Remedy> {
  story.disputes.map(step => Remedy {
    action: match step.action {
      :raise(reason) => :disputed(reason)
      :lift => :lifted
    },
    editor: account.name_of(db, step.editor_id),
    at: step.at,
  })
}
