// Each day's edition, and what an editor does to it.
import calls
import time { Date }
import server/backend { Now, Tx, User }
import ./records { Edition, Limits, Stage }
import ./schedule
import ./state { State }

pub data ListedEdition { key day: Date, stage: Stage, limits: Limits }

// The latest day comes first.
export query list(user: User, db: State) -> List<ListedEdition> {
  db.all_editions(user).map(((day, edition)) => {
    ListedEdition { day, stage: edition.stage, limits: edition.limits }
  })
}

export mutation start(user: User, edit db: State, edit tx: Tx, day: Date, limits: Limits) {
  state.check_is_editor(tx)
  if db.has_edition(user, day) {
    fail calls.invalid("That day already has an edition.", field: "day")
  }

  if schedule.has_ended(day, tx.now) {
    fail calls.invalid("That day has already passed.", field: "day")
  }

  if schedule.is_over_a_week_away(day, tx.now) {
    fail calls.invalid("Choose a day within the next week.", field: "day")
  }

  db.put_edition(day, Edition { limits })
}
