// The page as it would be published, and the editor's decision to publish it.
import calls { Seen }
import time { Date }
import server/backend { Now, Tx, User }
import ../share/story_text { Details }
import ./paper { Page }
import ./records { Edition }
import ./schedule
import ./state { State }

// The page only counts the stories that are withheld, and the editor has to know which they are.
pub data Preview { page: Page, source_count: Int, withheld: List<Details> }

fn Preview.new(take page: Page, take withheld: List<Details>) -> Preview {
  Preview { source_count: page.source_count(), page, withheld }
}

export query preview(user: User, db: State, day: Date) -> Preview {
  Preview(Page(db, day, db.page_so_far(user, day)), db.withheld_so_far(user, day))
}

// When this day's page would become the home page, if it were published now and had to wait. The
// earliest page never waits, since there's nothing to show in its place.
export query waits_until(_curator: User, db: State, now: Now, day: Date) -> Moment? {
  beginning = schedule.beginning(day)
  if now < beginning and paper.day_before(db, day) is not none { beginning } else { none }
}

// This ends the voting. The page comes from the saved votes, and `seen` is only compared with it.
// So a vote that leaves the page as it was doesn't hold the editor up.
export mutation publish(user: User, edit db: State, edit tx: Tx, seen: Seen<Preview>) {
  // What's saved is the page that the editor was looking at, and it isn't empty.
  spec shown = seen.value.page
  claim if succeeds {
    paper.is_as_published(shown, db) and not shown.places.is_empty()
  }

  day = seen.value.page.day
  edition = db.edition_to_manage(user, tx, day)
  if edition.stage is not :voting { fail calls.forbidden("Open voting before you publish.") }

  page = db.page_so_far(user, day)
  withheld = db.withheld_so_far(user, day)
  seen.check_unchanged(Preview(Page(db, day, page), withheld))
  if page.stories.is_empty() and page.withheld > 0 {
    fail calls.forbidden("Every selected story is disputed, so there's nothing to publish.")
  }

  if page.stories.is_empty() { fail calls.forbidden("There are no stories to publish.") }

  db.front_pages.insert(day, page)
  db.put_edition(day, Edition { ..edition, stage: :published })
}
