// Phrases that several screens use.
import ../../src/records { Limits, Stage }

pub table stage_name(stage: Stage) -> Str {
  :gathering => "Gathering stories"
  :voting    => "Voting"
  :published => "Published"
}

pub fn limits_phrase(limits: Limits) -> Text {
  slots = limits.slots.with_noun("slot", "slots")
  "{slots}, with at most {limits.per_topic} for a topic and {limits.per_source} for a source"
}
