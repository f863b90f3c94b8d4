// What the screens work out from a board.
import ../../src/board { Board, BoardStory }

// The selected stories, in the order of their slots.
pub fn page_of(board: Board) -> List<BoardStory> {
  board.stories.filter(story => story.standing is :selected(_))
}

pub fn as_entered(board: Board) -> List<BoardStory> {
  board.stories.sorted_by(story => story.entry)
}

// The slots of the stories that crowded this one out.
pub fn rival_slots(story: BoardStory) -> List<Int> {
  :skipped(explanation) = story.standing else return []
  explanation.reasons.flat_map(reason => reason.slots)
}
