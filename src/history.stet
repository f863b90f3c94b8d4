// A story's remedies as the newsroom sees them.
import time { Date }
import server/backend { User }
import ../share/story_text { Details, Words }
import ./account
import ./records { Note, Story, max_corrections }
import ./state { State }

pub type Part = headline | source | summary | link

// A part that a correction changed, and what it says from then on, which is "" if it was removed.
pub data Rewording { key part: Part, text: Text }

pub type Action =
  | disputed(reason: Text)
  | lifted
  | corrected(reason: Text, rewordings: List<Rewording>)
  | retracted(reason: Text)

pub data Remedy { action: Action, editor: Text, at: Moment }

// What its remedies have made of a story.
pub type Status = disputed | withheld | corrected | retracted

// What the person who is looking may do next.
pub type Offer = dispute | lift | correct | retract

pub data History {
  remedies: List<Remedy>,  // in the order that they were made
  status: Status? = none,
  corrected_words: Words? = none,  // those of its latest correction
  offers: List<Offer> = [],
}

pub fn of(db: State, user: User, day: Date, story: Story, is_selected: Bool) -> History {
  var history = History { remedies: disputes(db, story) }
  if not db.front_pages.has(day) {
    if story.is_disputed() { history.status = :disputed }
    history.offers = if story.is_disputed() { [:lift] } else { [:dispute] }
  } else if story.is_disputed() {
    history.status = if is_selected { :withheld } else { :disputed }
  } else if db.position_of(day, story) is some(position) {
    notes = db.notes_on(day, position)
    for note in notes {
      history.add_note(note, account.name_of(db, db.signature(user, note)), story.details)
    }

    if history.status != :retracted {
      history.offers = if notes.size < max_corrections { [:correct, :retract] } else { [:retract] }
    }
  }

  if not state.may_remedy(user) { history.offers.clear() }
  history
}

fn disputes(db: State, story: Story) -> List<Remedy> {
  story.disputes.map(step => Remedy {
    action: match step.action {
      :raise(reason) => :disputed(reason)
      :lift => :lifted
    },
    editor: account.name_of(db, step.editor_id),
    at: step.at,
  })
}

fn History.add_note(edit self, note: Note, editor: Str, published: Details) {
  action: Action = match note.amendment {
    :correction(words) => {
      corrected = published.as_corrected(words)
      changed = rewordings(published.as_corrected(@corrected_words), corrected)
      @status = :corrected
      @corrected_words = corrected.words()
      :corrected(note.reason, changed)
    }
    :retraction => {
      @status = :retracted
      :retracted(note.reason)
    }
  }

  @remedies.push(Remedy { action, editor, at: note.at })
}

fn rewordings(before: Details, after: Details) -> List<Rewording> {
  changed = Part.all.filter(part => text_of(before, part) != text_of(after, part))
  changed.map(part => Rewording { part, text: text_of(after, part) })
}

fn text_of(story: Details, part: Part) -> Str {
  match part {
    :headline => story.headline
    :source => story.source
    :summary => story.summary
    :link => story.link else ""
  }
}
