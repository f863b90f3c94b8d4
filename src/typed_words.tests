// Each check panics if what it returns doesn't fit its type. The refusals are also tested in
// scenes.
import ./spelling { likeness, looks_empty, repeats_headline }

test "a tidied name is still a name, and still the same one" (typed: UserName) {
  if looks_empty(typed) { return }
  expect likeness(name(typed)) == likeness(typed)
}

test "a tidied headline is still a headline, and repeats the one that was typed" (typed: Headline) {
  if looks_empty(typed) { return }
  expect repeats_headline(headline(typed, []), [typed])
}

test "a new spelling is still a label, and still the same name" (typed: Label) {
  if looks_empty(typed) { return }
  for spelled in [topic(typed, []), source(typed, []), source_as_typed(typed)] {
    expect likeness(spelled) == likeness(typed)
  }
}

test "a text that can't be seen is refused at its own field" {
  blank = "\u{2800}"
  expect headline(blank, []) fails e and e.field == "headline"
  expect topic(blank, []) fails e and e.field == "topic"
  expect source(blank, []) fails e and e.field == "source"
  expect source_as_typed(blank) fails e and e.field == "source"
  expect check_reason(blank) fails e and e.field == "reason"
  expect name(blank) fails e and e.field is none
}
