// What visitors read. These queries need no account, so they can reach only published pages.
import calls
import time { Date }
import server/backend { Now, User }
import ../share/story_text { Details }
import ./records { FrontPage, Limits, Note, retraction_among }
import ./schedule
import ./spelling
import ./state { State }

// All that a visitor is shown of a note.
pub data Notice { reason: Text, at: Moment }

// A story's corrections are in the order that they were written.
pub type Place = story(details: Details, corrections: List<Notice>) | retracted(Notice)

// All that a visitor is shown of an edition.
pub data Page { day: Date, places: List<Place>, withheld: Int, limits: Limits }

pub fn Page.new(db: State, day: Date, saved: FrontPage) -> Page {
  notes = db.notes  // The privacy proof can't follow a closure that has all of `db`.
  places = List.filled_by(saved.stories.size, position => {
    Place(saved.stories[position], notes.get((day, position)) else [])
  })

  Page { day, places, withheld: saved.withheld, limits: saved.limits }
}

// What its notes have made of a published story.
pub fn Place.new(published: Details, notes: [Note]) -> Place {
  claim is_as_noted(result, published, notes)

  // Nobody gets a story's credit unless visitors are shown the note that gave it to them.
  claim if result is :story(shown, notices) and shown.source != published.source {
    any i, note in notes {
      note.amendment is :correction(words)
        and words.source == shown.source
        and i < notices.size
        and tells_of(notices[i], note)
    }
  }

  if retraction_among(notes) is some(note) { return :retracted(notice_of(note)) }
  details = if notes.last()?.amendment is some(:correction(words)) {
    published.as_corrected(words)
  } else {
    copy published
  }

  :story(details, notes.map(note => notice_of(note)))
}

fn notice_of(note: Note) -> Notice { Notice { reason: note.reason, at: note.at } }

pub fn Place.details(self) -> Details? {
  match self {
    :story(details, _) => details
    :retracted(_) => none
  }
}

// The stories that visitors can read, in order.
pub fn Page.stories(self) -> List<Details> { @places.filter_map(place => place.details()) }

// Corrections can leave a source with several spellings, and the browser can't match those.
pub fn Page.source_count(self) -> Int {
  spelling.distinct(@stories().map(story => Text(story.source))).size
}

// A published page, with the days of those on either side of it.
pub data Issue { page: Page, source_count: Int, earlier: Date?, later: Date? }

// It counts the corrections and retractions that visitors can read.
pub data ArchivedIssue { key day: Date, headlines: List<Text>, corrections: Int, retractions: Int }

// This takes a Page, so the archive can't give away what that doesn't.
fn ArchivedIssue.new(page: Page) -> ArchivedIssue {
  ArchivedIssue {
    day: page.day,
    headlines: page.stories().map(story => Text(story.headline)),
    corrections: page.places.sum(place => if place is :story(_, notices) {
      notices.size
    } else {
      0
    }),
    retractions: page.places.count(place => place is :retracted(_)),
  }
}

// `next` is what to pass as `before` for the issues that come after these, if there are any.
pub data Archive { issues: List<ArchivedIssue>, next: Date? }

const archive_page_size = 14

// A correction comes with the headline that its story has now.
pub type NoteKind = correction(headline: Text) | retraction

pub data ListedNote { day: Date, kind: NoteKind, notice: Notice }

// `next` is what to pass as `before` for the notes that come after these, if there are any.
pub data Corrections { notes: List<ListedNote>, next: Text? }

const corrections_page_size = 20

// The home page.
export query latest(_visitor: User?, db: State, now: Now) -> Issue? by anyone {
  claim succeeds
  claim if succeeds and result is some(found) { is_as_published(found.page, db) }

  // It's the latest page whose day has begun, or the earliest if none has.
  claim every day: Date {
    if db.front_pages.row(day) is not none {
      succeeds
        and result is some(found)
        and if has_begun(day, now) {
          day <= found.page.day
        } else {
          has_begun(found.page.day, now) or found.page.day <= day
        }
    }
  }

  // Tomorrow's news never hides today's.
  claim every day: Date {
    if db.front_pages.row(day) is not none and has_begun(day, now) {
      succeeds and result is some(found) and has_begun(found.page.day, now)
    }
  }

  for row in db.front_pages.all().reversed() {
    if schedule.beginning(row.key()) <= now { return issue(db, row.key()) }
  }

  issue(db, try first_day(db))
}

export query on_day(_visitor: User?, db: State, day: Date) -> Issue by anyone {
  claim succeeds == (db.front_pages.row(day) is not none)
  claim if succeeds { result.page.day == day and is_as_published(result.page, db) }

  issue(db, day) else fail calls.not_found("No edition has been published for that day.")
}

// The latest day comes first.
export query archive(_visitor: User?, db: State, before: Date?) -> Archive by anyone {
  claim if succeeds {
    every listed in result.issues {
      every headline in listed.headlines { is_on_page(headline, listed.day, db) }
    }
  }

  rows = db.front_pages.all().before(before).reversed().limit(archive_page_size).to_list()
  issues = rows.map(((day, saved)) => ArchivedIssue(Page(db, day, saved)))
  oldest = issues.last()?.day
  has_more = oldest is some(day) and day_before(db, day) is not none
  Archive { issues, next: if has_more { oldest } else { none } }
}

// The corrections and retractions that visitors can read. The latest to be written comes first.
export query corrections(_visitor: User?, db: State, before: Text?) -> Corrections by anyone {
  claim if succeeds {
    every listed in result.notes { is_readable(listed, db) }
  }

  earlier = db.notes.all_by(it => it.readable).before(before).reversed()
  rows = earlier.limit(corrections_page_size + 1).map(row => (row.key(), row.walk_key()))
  shown = rows[..min(rows.size, corrections_page_size)]
  Corrections {
    notes: shown.map((((day, position), id)) => listed_note(db, day, position, id)),
    next: if rows.size > shown.size { shown.last()?.1 } else { none },
  }
}

fn listed_note(db: State, day: Date, position: Int, id: Str) -> ListedNote {
  claim is_readable(result, db)

  notes = db.notes_on(day, position)
  place = db.front_pages.read(day, page => Place(page.stories[position], notes))
  match place else panic("a note is on a story that ran") {
    :retracted(notice) => ListedNote { day, kind: :retraction, notice }
    :story(story, _) => {
      note = notes.first_where(it => it.id == id) else panic("the index has this row's ids")
      ListedNote { day, kind: :correction(story.headline), notice: notice_of(note) }
    }
  }
}

// The first headline that visitors can read on a day's page.
pub fn lead(db: State, day: Date) -> Text? {
  try db.front_pages.read(day, page => {
    for position, published in page.stories {
      if Place(published, db.notes_on(day, position)) is :story(story, _) {
        return some(Text(story.headline))
      }
    }

    none
  })
}

fn issue(db: State, day: Date) -> Issue? {
  page = Page(db, day, try db.front_pages.get(day))
  source_count = page.source_count()
  Issue { page, source_count, earlier: day_before(db, day), later: day_after(db, day) }
}

fn first_day(db: State) -> Date? {
  claim if result is some(first) { db.front_pages.row(first) is not none }
  claim every day: Date {
    if db.front_pages.row(day) is not none { result is some(first) and first <= day }
  }

  db.front_pages.all().limit(1).keys().first()
}

pub fn day_before(db: State, day: Date) -> Date? {
  db.front_pages.all().before(day).reversed().limit(1).keys().first()
}

fn day_after(db: State, day: Date) -> Date? {
  db.front_pages.all().after(day).limit(1).keys().first()
}

// ## What the claims mean
// The code above uses none of these, so that one slip can't change both.

// Each story that ran is in its own place, as its notes have left it.
pub spec fn is_as_published(page: Page, db: State) -> Bool {
  db.front_pages.row(page.day) is some(saved)
    and page.withheld == saved.withheld
    and page.limits == saved.limits
    and page.places.size == saved.stories.size
    and every i, place in page.places {
      is_as_noted(place, saved.stories[i], db.notes.row((page.day, i)) else [])
    }
}

spec fn is_as_noted(place: Place, published: Details, notes: [Note]) -> Bool {
  match place {
    :retracted(notice) => any note in notes {
      note.amendment is :retraction and tells_of(notice, note)
    }
    :story(details, corrections) => (every note in notes { note.amendment is not :retraction })
      and details.topic == published.topic
      and corrections.size == notes.size
      and (every i, notice in corrections { tells_of(notice, notes[i]) })
      and if notes.is_empty() {
        details == published
      } else {
        notes[notes.size - 1].amendment is :correction(words)
          and details.headline == words.headline
          and details.summary == words.summary
          and details.link == words.link
          and details.source == (words.source else published.source)
      }
  }
}

// It's the latest headline of a story that ran that day, and hasn't been retracted.
spec fn is_on_page(headline: Str, day: Date, db: State) -> Bool {
  any page: Page {
    page.day == day
      and is_as_published(page, db)
      and any place in page.places { place is :story(details, _) and details.headline == headline }
  }
}

// It's a notice that's on its day's page, with the headline that's above it there.
spec fn is_readable(listed: ListedNote, db: State) -> Bool {
  db.front_pages.row(listed.day) is some(saved) and any i in 0..saved.stories.size {
    notes = db.notes.row((listed.day, i)) else []
    match listed.kind {
      :retraction => any note in notes {
        note.amendment is :retraction and tells_of(listed.notice, note)
      }
      :correction(headline) => (every note in notes { note.amendment is not :retraction })
        and (any note in notes { tells_of(listed.notice, note) })
        and notes.last()?.amendment is some(:correction(words))
        and headline == words.headline
    }
  }
}

spec fn tells_of(notice: Notice, note: Note) -> Bool {
  notice.reason == note.reason and notice.at == note.at
}

// A day begins somewhere on Earth at 10:00 UTC on the day before.
spec fn has_begun(day: Date, now: Moment) -> Bool {
  now.micros() >= day.start_of_day().micros() - 24h.micros() + 10h.micros()
}
