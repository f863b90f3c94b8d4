// A story's remedies as the newsroom sees them.
import time { Date }
import server/backend { User }
import ./account
import ./records { Story }
import ./state { State }

pub type Action = disputed(reason: Text) | lifted

pub data Remedy { action: Action, editor: Text, at: Moment }

// What its remedies have made of a story.
pub type Status = disputed | withheld

// What the person who is looking may do next.
pub type Offer = dispute | lift

// The remedies are in the order that they were made.
pub data History { remedies: List<Remedy>, status: Status?, offers: List<Offer> }

pub fn of(db: State, user: User, day: Date, story: Story, is_selected: Bool) -> History {
  var history = History { remedies: disputes(db, story), status: none, offers: [] }
  if not db.front_pages.has(day) {
    if story.is_disputed() { history.status = :disputed }
    history.offers = if story.is_disputed() { [:lift] } else { [:dispute] }
  } else if story.is_disputed() {
    history.status = if is_selected { :withheld } else { :disputed }
  }

  if not state.may_remedy(user) { history.offers.clear() }
  history
}

fn disputes(db: State, story: Story) -> List<Remedy> {
  story.disputes.map(step => Remedy {
    action: match step.action {
      :raise(reason) => :disputed(reason)
      :lift => :lifted
    },
    editor: account.name_of(db, step.editor_id),
    at: step.at,
  })
}
