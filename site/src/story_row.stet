// One story on an edition's board.
import calls
import icons { Icon }
import widgets/dialog
import widgets/relative_time { RelativeTime }
import ../../share/links
import ../../src/board { Board, BoardStory }
import ../../src/records { Details }
import ../../src/stories { SeenStory }
import ./story_forms { EditStoryDialog }
import ./topics { TopicBadge }

pub view StoryRow(board: Board, story: BoardStory) {
  live details = story.details
  live seen = SeenStory { day: board.day, id: story.id, details: story.details }
  var is_editing = false

  <li class="story">
    <div class="story-body">
      <h3>{@details.headline}</h3>
      if not @details.summary.is_blank() { <p class="summary">{@details.summary}</p> }
      <div class="byline">
        <TopicBadge board={board} topic={@details.topic}/>
        <Source details={@details}/>
        <span>"{story.author}, " <RelativeTime at={story.entered_at} is_past={true}/></span>
        if story.may_edit {
          <button class="link" aria-label="Edit {@details.headline}" on.click={@is_editing = true}>
            "Edit"
          </button>
          <RemoveButton story={@seen}/>
        }
      </div>
    </div>
    if @is_editing {
      <EditStoryDialog day={board.day} story={story} on.close={@is_editing = false}/>
    }
  </li>
}

view Source(details: Details) {
  if links.web_address(details.link else "") is some(address) {
    <a class="source" href={address} target="_blank" rel="noopener noreferrer">
      {details.source}
      <Icon name={icons.external_link}/>
    </a>
  } else {
    <span class="source">{details.source}</span>
  }
}

view RemoveButton(story: SeenStory) {
  live decision = calls.deciding_on(story)

  <button
    class="link"
    aria-label="Remove {story.details.headline}"
    on.click={
      question = "Remove “{story.details.headline}”?"
      if await dialog.confirm(question, accept: "Remove story", is_destructive: true) {
        await Server.stories.remove(@decision.seen)
      }
    }
  >
    "Remove"
  </button>
}
