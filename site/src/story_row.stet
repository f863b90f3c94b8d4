// One story on an edition's board.
import calls
import icons { Icon }
import locale
import widgets/dialog
import widgets/relative_time { RelativeTime }
import ../../share/direction { unmarked }
import ../../share/links
import ../../share/story_text { Details }
import ../../src/board { Board, BoardStory, Standing, Wording }
import ../../src/stories { SeenStory }
import ./explanation { CrowdedOut }
import ./remedy_forms { RemedyButtons, RemedyDialog, RemedyForm }
import ./remedy_list { RemedyList, StatusBadge }
import ./story_forms { EditStoryDialog }
import ./topics { TopicBadge }
import ./vote_button { FinalTally, VoteButton }
import ./wording { quoted }

pub view StoryRow(board: Board, story: BoardStory, ...li) {
  live details = story.details
  live seen = SeenStory { day: board.day, id: story.id, details: story.details }
  live is_ranked = board.stage is not :gathering
  var is_editing = false
  var remedy: RemedyForm? = none

  <li
    id="story-{story.id}"
    class="story"
    class.skipped={@is_ranked and story.standing is :skipped(_)}
    ...
  >
    if @is_ranked { <Place standing={story.standing}/> }
    <h3>{@details.headline}</h3>
    <div class="story-body">
      if not @details.summary.is_blank() { <p class="summary">{@details.summary}</p> }
      <div class="byline">
        <StatusBadge status={story.history.status}/>
        <TopicBadge board={board} topic={@details.topic}/>
        <Source details={@details}/>
        <span>
          "{unmarked(story.author)}, " <RelativeTime at={story.entered_at} is_past={true}/>
        </span>
        if story.may_edit {
          <button class="link" aria-label="Edit {@details.headline}" on.click={@is_editing = true}>
            "Edit"
          </button>
        }
        if story.may_remove { <RemoveButton story={@seen}/> }
        <RemedyButtons day={board.day} story={story} on.open={@remedy = value}/>
      </div>
      if not story.voters.is_empty() {
        <p class="byline">"Backed by {unmarked(locale.list(story.voters))}"</p>
      }
      if not story.earlier_wordings.is_empty() { <Earlier wordings={story.earlier_wordings}/> }
      if not story.history.remedies.is_empty() { <RemedyList board={board} story={story}/> }
      if @is_ranked and story.standing is :skipped(explanation) {
        <CrowdedOut board={board} story={story} explanation={explanation}/>
      }
    </div>
    match board.stage {
      :gathering => {}
      :voting => <VoteButton story={story} seen={@seen}/>
      :published => <FinalTally votes={story.voters.size}/>
    }
    if @is_editing {
      <EditStoryDialog day={board.day} story={story} on.close={@is_editing = false}/>
    }
    if @remedy is some(kind) {
      <RemedyDialog kind={kind} day={board.day} story={story} on.close={@remedy = none}/>
    }
  </li>
}

view Place(standing: Standing) {
  match standing {
    :selected(slot) => <span class="slot" role="img" aria-label="Slot {slot}">"{slot}"</span>
    :skipped(_) => <span class="slot none" role="img" aria-label="Crowded out">
      <Icon name={icons.minus}/>
    </span>
  }
}

view Source(details: Details) {
  if links.web_address(details.link else "") is some(address) {
    <a class="source" href={address} target="_blank" rel="noopener noreferrer">
      {details.source}
      <Icon name={icons.external_link}/>
    </a>
  } else {
    <span class="source">{details.source}</span>
  }
}

// This lets those who voted check that it's still the story that they voted for.
view Earlier(wordings: List<Wording>) {
  <details class="earlier">
    <summary>"Edited since its first vote"</summary>
    for i, wording in wordings key i {
      details = wording.details
      <div>
        <p><strong>{details.headline}</strong></p>
        if not details.summary.is_blank() { <p>{details.summary}</p> }
        if details.link is some(link) { <p>{link}</p> }
        if not wording.voters.is_empty() {
          <small>"{unmarked(locale.list(wording.voters))} voted for these words."</small>
        }
      </div>
    }
  </details>
}

view RemoveButton(story: SeenStory) {
  live decision = calls.deciding_on(story)

  <button
    class="link"
    aria-label="Remove {story.details.headline}"
    on.click={
      asked = @decision.seen
      question = "Remove {quoted(asked.value.details.headline)}?"
      if await dialog.confirm(question, accept: "Remove story", is_destructive: true) {
        await Server.stories.remove(asked)
      }
    }
  >
    "Remove"
  </button>
}
