// One story on an edition's board.
import calls
import icons { Icon }
import locale
import widgets/dialog
import widgets/relative_time { RelativeTime }
import ../../share/links
import ../../src/board { Board, BoardStory }
import ../../src/records { Details }
import ../../src/stories { SeenStory }
import ./story_forms { EditStoryDialog }
import ./topics { TopicBadge }
import ./vote_button { FinalTally, VoteButton }

pub view StoryRow(board: Board, story: BoardStory) {
  live details = story.details
  live seen = SeenStory { day: board.day, id: story.id, details: story.details }
  var is_editing = false

  <li class="story">
    <div class="story-body">
      <h3>{@details.headline}</h3>
      if not @details.summary.is_blank() { <p class="summary">{@details.summary}</p> }
      <div class="byline">
        <TopicBadge board={board} topic={@details.topic}/>
        <Source details={@details}/>
        <span>"{story.author}, " <RelativeTime at={story.entered_at} is_past={true}/></span>
        if story.may_edit {
          <button class="link" aria-label="Edit {@details.headline}" on.click={@is_editing = true}>
            "Edit"
          </button>
        }
        if story.may_remove { <RemoveButton story={@seen}/> }
      </div>
      if not story.voters.is_empty() {
        <p class="byline">"Backed by {locale.list(story.voters)}"</p>
      }
      if story.as_first_voted is some(earlier) and earlier != @details {
        <Earlier details={earlier}/>
      }
    </div>
    match board.stage {
      :gathering => {}
      :voting => <VoteButton story={story} seen={@seen}/>
      :published => <FinalTally votes={story.voters.size}/>
    }
    if @is_editing {
      <EditStoryDialog day={board.day} story={story} on.close={@is_editing = false}/>
    }
  </li>
}

view Source(details: Details) {
  if links.web_address(details.link else "") is some(address) {
    <a class="source" href={address} target="_blank" rel="noopener noreferrer">
      {details.source}
      <Icon name={icons.external_link}/>
    </a>
  } else {
    <span class="source">{details.source}</span>
  }
}

// This lets those who voted check that it's still the story that they voted for.
view Earlier(details: Details) {
  <details class="earlier">
    <summary>"Edited since its first vote"</summary>
    <p><strong>{details.headline}</strong></p>
    if not details.summary.is_blank() { <p>{details.summary}</p> }
    if details.link is some(link) { <p>{link}</p> }
  </details>
}

view RemoveButton(story: SeenStory) {
  live decision = calls.deciding_on(story)

  <button
    class="link"
    aria-label="Remove {story.details.headline}"
    on.click={
      question = "Remove “{story.details.headline}”?"
      if await dialog.confirm(question, accept: "Remove story", is_destructive: true) {
        await Server.stories.remove(@decision.seen)
      }
    }
  >
    "Remove"
  </button>
}
