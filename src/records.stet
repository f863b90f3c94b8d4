// The rows that the server saves. A form shows the message that follows each `where`.
import ../share/story_text { Details, Words }

pub type UserName = Text
  where not it.is_blank() and it.char_count() <= 100, "Enter a name of up to 100 characters."

// Who was the last to send an invitation, and the rank that they had then.
pub data Sender { id: Text, rank: Int }

pub type SlotCount = Int where 1 <= it <= 30, "Choose a number from 1 to 30."

// The size of the page, and the most slots that any one topic or source may take.
pub data Limits { slots: SlotCount, per_topic: SlotCount, per_source: SlotCount }

pub type Stage = gathering | voting | published

pub data Edition { limits: Limits, stage: Stage = :gathering }

// Why an editor disputed, corrected or retracted a story.
pub type Grounds = Text
  where not it.is_blank() and it.char_count() <= 300, "Enter a reason of up to 300 characters."

pub type DisputeAction = raise(reason: Grounds) | lift

pub data DisputeStep { action: DisputeAction, editor_id: Text, at: Moment }

pub data Story {
  details: Details,
  author_id: Text,
  entered_at: Moment,

  // What it said when it got its first vote. This stays even if every vote is taken back, and while
  // it's there the topic and the source are locked.
  as_first_voted: Details? = none,

  // Each time that it was disputed, and each time that was lifted, the earliest first.
  disputes: List<DisputeStep> = [],
}

pub fn Story.is_disputed(self) -> Bool { @disputes.last()?.action is some(:raise(_)) }

// What the story said when the vote was cast. It's none if an earlier release saved the vote.
pub data Vote { cast_for: Details? = none }

// What visitors read. It's a copy, so it has nothing of the votes, the curators or the stories that
// didn't run. `withheld` counts those that were selected, but were disputed when it was published.
pub data FrontPage { stories: List<Details>, limits: Limits, withheld: Size = 0 }

// A correction has all of the story's words from then on, even if it changes none.
pub type Amendment = correction(Words) | retraction

// What an editor did to a story after it ran. A later note's id sorts after an earlier one's.
pub data Note { id: Text, amendment: Amendment, reason: Grounds, at: Moment }

pub const max_corrections = 20

pub fn retraction_among(notes: [Note]) -> Note? {
  notes.first_where(note => note.amendment is :retraction)
}
