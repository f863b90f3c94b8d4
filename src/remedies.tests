// Most of the remedies' tests are scenes, in disputes.tests, withholding.tests, corrections.tests,
// corrected_sources.tests and retractions.tests.
import ./newsroom { story }

test "a story can keep a headline that an earlier release let it share with another" {
  (current, other) = (story("It's on", "Sport", "Post"), story("It’s on", "Local", "Wire"))
  expect corrected_headline(current, [other], "It's on") == "It's on"
  expect corrected_headline(current, [other], "IT'S ON") fails e and e.kind is :invalid
}

test "a story can keep a source that only an earlier release would have saved" {
  current = story("Rates rise", "Economy", each("Barron’s", "\u{2800}", "Po\u{202e}st"))
  other = story("Rents fall", "Housing", "Barron's")
  expect corrected_source(current, [other], current.source, 1) == current.source
}
