// Most of the remedies' tests are scenes, in disputes.tests, withholding.tests, corrections.tests
// and retractions.tests.
import ./newsroom { story, today, usual_limits }
import ./records { FrontPage }
import ./state

test "a story can keep a headline that an earlier release let it share with another" {
  stories: List<Details> = [story("It's on", "Sport", "Post"), story("It’s on", "Local", "Wire")]
  var db = state.empty()
  db.front_pages.put(today, FrontPage { stories, limits: usual_limits })
  check_headline(db, today, 0, "It's on")
  expect check_headline(db, today, 0, "IT'S ON") fails e and e.kind is :invalid
}
