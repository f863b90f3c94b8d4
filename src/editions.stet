// Each day's edition, and what an editor does to it.
import calls { Edit, Seen }
import fields
import time { Date }
import server/backend { Now, Tx, User }
import ./paper
import ./records { Edition, Limits, Stage }
import ./schedule
import ./state { State }

// `lead` is the first headline that visitors can read on the page, or "" if there's none.
pub data ListedEdition { key day: Date, stage: Stage, limits: Limits, story_count: Int, lead: Text }

pub ListedEdition is fields.Fields

// The limits as an editor saw them when they chose to lock them.
pub data Plan { day: Date, limits: Limits }

// The latest day comes first.
export query list(user: User, db: State) -> List<ListedEdition> {
  db.all_editions(user).map(((day, edition)) => ListedEdition {
    day,
    stage: edition.stage,
    limits: edition.limits,
    story_count: db.story_count(user, day),
    lead: paper.lead(db, day) else "",
  })
}

export mutation start(user: User, edit db: State, edit tx: Tx, day: Date, limits: Limits) {
  state.check_is_editor(tx)
  if db.has_edition(user, day) {
    fail calls.invalid("That day already has an edition.", field: "day")
  }

  if schedule.has_ended(day, tx.now) {
    fail calls.invalid("That day has already passed.", field: "day")
  }

  if schedule.is_over_a_week_away(day, tx.now) {
    fail calls.invalid("Choose a day within the next week.", field: "day")
  }

  db.put_edition(day, Edition { limits })
}

export mutation set_limits(
  user: User,
  edit db: State,
  edit tx: Tx,
  day: Date,
  change: Edit<Limits>,
) -> Limits {
  edition = db.edition_to_manage(user, tx, day)
  if edition.stage is not :gathering {
    fail calls.forbidden("Voting has opened, so the limits are locked.")
  }

  limits = change.over(edition.limits)
  db.put_edition(day, Edition { ..edition, limits })
  limits
}

export mutation open_voting(user: User, edit db: State, edit tx: Tx, seen: Seen<Plan>) {
  // The limits that lock are the ones that the editor was looking at.
  claim if succeeds {
    db.saved_edition(seen.value.day) == Edition { limits: seen.value.limits, stage: :voting }
  }

  day = seen.value.day
  edition = db.edition_to_manage(user, tx, day)
  if edition.stage is not :gathering { fail calls.invalid("Voting is already open.") }
  seen.check_unchanged(Plan { day, limits: edition.limits })
  db.put_edition(day, Edition { ..edition, stage: :voting })
}

// This is for one that was started by mistake. Later on, it would be a way round the locked limits.
export mutation delete(user: User, edit db: State, edit tx: Tx, day: Date) {
  edition = db.edition_to_manage(user, tx, day)
  if edition.stage is not :gathering {
    fail calls.forbidden("Voting has opened, so this edition can't be deleted.")
  }

  if db.story_count(user, day) > 0 {
    fail calls.forbidden("This edition has stories, so it can't be deleted.")
  }

  db.remove_edition(day)
}
