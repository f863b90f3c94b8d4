// The rows that the server saves. A form shows the message that follows each `where`.

pub type UserName = Text
  where not it.is_blank() and it.char_count() <= 100, "Enter a name of up to 100 characters."

pub type SlotCount = Int where 1 <= it <= 30, "Choose a number from 1 to 30."

// The size of the page, and the most slots that any one topic or source may take.
pub data Limits { slots: SlotCount, per_topic: SlotCount, per_source: SlotCount }

pub type Stage = gathering | voting | published

pub data Edition { limits: Limits, stage: Stage = :gathering }
