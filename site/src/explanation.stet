// Tells a curator which selected stories crowded one out, and what it would take to get it in.
import locale
import ../../share/direction { unmarked }
import ../../src/board { Board, BoardStory, Explanation, Reason }
import ./standings { page_of }
import ./wording { votes_phrase }

// A longer list is folded away, apart from the story that took the last slot.
const max_unfolded = 3

pub view CrowdedOut(board: Board, story: BoardStory, explanation: Explanation) {
  live page = page_of(board)

  <div class="explanation">
    for reason in explanation.reasons key reason.limit {
      folded = if reason.slots.size > max_unfolded { reason.slots.size - 1 } else { 0 }
      <div class="reason">
        <p><strong>{reason_title(reason, story)}</strong> " {taken_by(reason.slots.size)}"</p>
        if folded > 0 {
          <details>
            <summary>"The stories in slots {slot_list(reason.slots[..folded])}"</summary>
            <Rivals slots={reason.slots[..folded]} page={@page} story={story}/>
          </details>
        }
        <Rivals slots={reason.slots[folded..]} page={@page} story={story}/>
      </div>
    }
    if board.stage is :voting {
      <p class="shortfall">
        "As things stand, it needs {explanation.votes_short.with_noun("more vote", "more votes")} to run."
      </p>
    }
  </div>
}

fn reason_title(reason: Reason, story: BoardStory) -> Text {
  match reason.limit {
    :topic => "The topic {unmarked(story.details.topic)} is at its limit."
    :source => "The source {unmarked(story.details.source)} is at its limit."
    :page => "The page is full."
  }
}

fn taken_by(slots: Int) -> Text {
  if slots == 1 { "Its one slot went to:" } else { "Its {slots} slots went to:" }
}

fn slot_list(slots: [Int]) -> Text { locale.list(slots.map(slot => "{slot}")) }

view Rivals(slots: List<Int>, page: List<BoardStory>, story: BoardStory) {
  <ul class="rivals">
    for slot in slots {
      rival = page.get(slot - 1) else continue
      is_tie = rival.voters.size == story.voters.size
      <li>
        <span class="slot small">"{slot}"</span>
        <span>
          <a href="#story-{rival.id}">{unmarked(rival.details.headline)}</a>
          " "
          <small>
            {votes_phrase(rival.voters.size)}
            if is_tie { ", and entered earlier" }
          </small>
        </span>
      </li>
    }
  </ul>
}
