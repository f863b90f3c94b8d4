// Checks the words that someone has typed, and returns them as they're to be saved. Their types
// have already limited their length, and spelling.stet says what can be seen and what's the same.
//
// Tidying leaves what can be seen and adds nothing, so a tidied text still fits its type.
import calls { CallError }
import ../share/story_text { Details, Headline, Label }
import ./records { Grounds, UserName }
import ./spelling

// If it weren't tidied, it could be drawn backward, and read as someone else's. The refusal names
// no field, since the form for one's own name has no field names.
pub fn name(typed: UserName) -> UserName {
  check_is_visible(typed, calls.invalid("Enter a name."))
  spelling.tidied(typed)
}

// A headline that's already there is refused, since the two would split their votes, or both run.
pub fn headline(
  typed: Headline,
  others: [Details],
  if_repeated: Str = "That headline has already been entered.",
) -> Headline {
  check_is_visible(typed, missing("headline"))
  tidied = spelling.tidied(typed)
  if spelling.repeats_headline(tidied, others.map(other => Text(other.headline))) {
    fail calls.invalid(if_repeated, field: "headline")
  }

  tidied
}

// A topic or a source takes the first spelling that the other stories have for it, if any has it.

pub fn topic(typed: Label, others: [Details]) -> Label {
  check_is_visible(typed, missing("topic"))
  spelling.as_known(typed, others.map(other => Text(other.topic)))
}

pub fn source(typed: Label, others: [Details]) -> Label {
  check_is_visible(typed, missing("source"))
  spelling.as_known(typed, others.map(other => Text(other.source)))
}

// For a correction that respells a source, where the other stories' spellings may be the mistake.
pub fn source_as_typed(typed: Label) -> Label {
  check_is_visible(typed, missing("source"))
  spelling.tidied(typed)
}

// A reason isn't tidied, so it keeps its lines.
pub fn check_reason(typed: Grounds) { check_is_visible(typed, missing("reason")) }

// The refusal for a field that has nothing in it.
pub fn missing(field: Str) -> CallError { calls.invalid("Enter a {field}.", field: field) }

fn check_is_visible(typed: Str, take refusal: CallError) {
  if spelling.looks_empty(typed) { fail refusal }
}
