// Phrases that several screens use.
import ../../share/direction { unmarked }
import ../../src/records { Limits, Stage }

pub table stage_name(stage: Stage) -> Str {
  :gathering => "Gathering stories"
  :voting    => "Voting"
  :published => "Published"
}

pub fn quoted(headline: Str) -> Text { "“{unmarked(headline)}”" }
pub fn slots_phrase(count: Int) -> Text { count.with_noun("slot", "slots") }
pub fn votes_phrase(count: Int) -> Text { count.with_noun("vote", "votes") }

pub fn limits_phrase(limits: Limits) -> Text {
  slots = slots_phrase(limits.slots)
  "{slots}, with at most {limits.per_topic} for a topic and {limits.per_source} for a source"
}
