// Each tuple is a story's votes, topic and source, in the order that they were entered.
fn entered(stories: [(Size, Str, Str)]) -> List<Candidate> {
  List.filled_by(stories.size, entry => {
    (votes, topic, source) = stories[entry]
    Candidate { entry, votes, topic, source }
  })
}

fn entries(stories: [Candidate]) -> List<Size> { stories.map(story => story.entry) }

fn explanation(skipped: Skipped) -> List<(Limit, List<Size>)> {
  skipped.reasons.map(reason => (reason.limit, entries(reason.holders)))
}

const roomy = Limits { slots: 30, per_topic: 30, per_source: 30 }

expect fill([], roomy) == Lineup {}

test "stories go by votes, the earliest wins a tie, and one with no votes runs if there's room" {
  stories = entered([(0, "a", "x"), (2, "a", "x"), (5, "a", "x"), (2, "a", "x")])
  expect entries(fill(stories, roomy).page) == [2, 1, 3, 0]
  expect entries(fill(stories.reversed(), roomy).page) == [2, 1, 3, 0]
}

test "each skipped story names every limit that was in its way, and who had filled it" {
  stories = entered([
    (9, "politics", "wire"),
    (8, "politics", "post"),
    (7, "politics", "herald"),
    (6, "science", "wire"),
    (5, "politics", "wire"),
    (4, "sport", "herald"),
    (3, "arts", "times"),
    (3, "arts", "post"),
  ])

  lineup = fill(stories, Limits { slots: 3, per_topic: 2, per_source: 1 })
  expect entries(lineup.page) == [0, 1, 5]
  expect lineup.skipped.map(it => it.story.entry) == [2, 3, 4, 6, 7]

  // The Herald's slot was taken after this story's turn, so that isn't why it was skipped.
  expect explanation(lineup.skipped[0]) == [(:topic, [0, 1])]
  expect explanation(lineup.skipped[1]) == [(:source, [0])]
  expect explanation(lineup.skipped[2]) == [(:topic, [0, 1]), (:source, [0])]
  expect explanation(lineup.skipped[3]) == [(:page, [0, 1, 5])]
  expect explanation(lineup.skipped[4]) == [(:source, [1]), (:page, [0, 1, 5])]
  expect lineup.skipped.map(it => it.votes_short()) == [2, 4, 5, 2, 6]
}

test "a slot stays empty sooner than break a limit" {
  stories = entered([(1, "a", "x"), (1, "a", "y"), (1, "b", "x")])
  expect entries(fill(stories, Limits { slots: 3, per_topic: 1, per_source: 1 }).page) == [0]
}

// The ranges are small so that ties and full limits are common.
type Few = Int where 0 <= it <= 3
type Cap = Int where 1 <= it <= 4

fn drawn(stories: [(Few, Few, Few)]) -> List<Candidate> {
  List.filled_by(stories.size, entry => {
    (votes, topic, source) = stories[entry]
    Candidate { entry, votes, topic: "{topic}", source: "{source}" }
  })
}

// The page as a person would fill it: find the best story that still fits, and start again.
fn filled_by_hand(stories: [Candidate], limits: Limits) -> List<Candidate> {
  var page = List<Candidate>()
  for _ in 0..limits.slots {
    var best: Candidate? = none
    for story in stories {
      fits = not page.has(story)
        and page.count(it => it.topic == story.topic) < limits.per_topic
        and page.count(it => it.source == story.source) < limits.per_source
      if fits and story.votes > (best.map(it => Int(it.votes)) else -1) { best = story }
    }

    if best is some(found) { page.push(found) }
  }

  page
}

test "the page is the one that a person would fill by hand" (
  stories: List<(Few, Few, Few)>,
  slots: Cap,
  per_topic: Cap,
  per_source: Cap,
) {
  (candidates, limits) = (drawn(stories), Limits { slots, per_topic, per_source })
  expect fill(candidates, limits).page == filled_by_hand(candidates, limits)
}

fn runs_with(extra_votes: Int, entry: Size, candidates: [Candidate], limits: Limits) -> Bool {
  var boosted: List<Candidate> = candidates
  boosted[entry].votes += extra_votes
  entries(filled_by_hand(boosted, limits)).has(entry)
}

test "a story runs with the votes that it's short of, and not with one fewer" (
  stories: List<(Few, Few, Few)>,
  slots: Cap,
  per_topic: Cap,
  per_source: Cap,
) {
  (candidates, limits) = (drawn(stories), Limits { slots, per_topic, per_source })
  for skipped in fill(candidates, limits).skipped {
    expect runs_with(skipped.votes_short(), skipped.story.entry, candidates, limits)
    expect not runs_with(skipped.votes_short() - 1, skipped.story.entry, candidates, limits)
  }
}
