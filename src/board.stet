// One edition as the newsroom sees it.
import time { Date }
import server/backend { User }
import ./records { Limits, Stage }
import ./roles
import ./state { State }

pub data Board { day: Date, stage: Stage, limits: Limits, may_manage: Bool }

export query show(user: User, db: State, day: Date) -> Board {
  edition = db.edition(user, day)
  Board {
    day,
    stage: edition.stage,
    limits: edition.limits,
    may_manage: roles.is_editor(user.role) and edition.stage is not :published,
  }
}
