const published = Details {
  headline: "Rates rise",
  topic: "Economy",
  source: "Wire",
  summary: "Up.",
}

test "a correction replaces all but the topic, and one with no source leaves that too" {
  words = Words { headline: "Rates hold", summary: "", link: "https://example.com", source: "Post" }
  corrected = Details {
    headline: "Rates hold",
    topic: "Economy",
    source: "Post",
    link: "https://example.com",
  }

  expect published.as_corrected(none) == published
  expect published.as_corrected(words) == corrected and corrected.words() == words
  expect published.as_corrected(Words { ..words, source: none })
    == Details { ..corrected, source: "Wire" }
}
