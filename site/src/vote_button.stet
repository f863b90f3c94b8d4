// A story's tally, which is a button while voting is open.
import calls
import icons { Icon }
import ../../src/board { BoardStory }
import ../../src/stories { SeenStory }
import ../../src/votes

pub view VoteButton(story: BoardStory, seen: SeenStory) {
  live decision = calls.deciding_on(seen)

  <button
    class="votes"
    aria-label="Vote for {story.details.headline}"
    aria-pressed={story.has_my_vote}
    on.click={
      if story.has_my_vote {
        await Server.votes.take_back(seen.day, seen.id)
      } else {
        await Server.votes.cast(@decision.seen)
      }
    }
  >
    <span class="tally">"{story.voters.size}"</span>
    <small>
      if story.has_my_vote {
        <Icon name={icons.check}/>"Voted"
      } else {
        <Icon name={icons.arrow_up}/>"Vote"
      }
    </small>
  </button>
}

pub view FinalTally(votes: Int) {
  <p class="votes">
    <span class="tally">"{votes}"</span>
    <small>
      if votes == 1 { "vote" } else { "votes" }
    </small>
  </p>
}
