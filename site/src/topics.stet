// Each topic has its own color throughout a board, so that a page's balance shows at a glance.
import ../../src/board { Board }
import ./standings { as_entered }

// The look has six hues, which go to the topics in the order that they first came up.
pub fn hue_of(board: Board, topic: Str) -> Int {
  topics = Set.of(as_entered(board).map(story => Text(story.details.topic)))
  for position, other in topics.keys() {
    if other == topic { return position % 6 + 1 }
  }

  1
}

pub view TopicBadge(board: Board, topic: Str) {
  <span class="badge topic hue-{hue_of(board, topic)}">{topic}</span>
}
