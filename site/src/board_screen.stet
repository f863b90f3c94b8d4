// Where the newsroom works on one edition.
import icons { Icon }
import locale
import time { Date }
import ../../src/board { Board }
import ../../src/records { Stage }
import ./board_panels { LimitsPanel }
import ./editor_actions { EditorActions }
import ./layout { Newsroom }
import ./story_forms { NewStoryDialog }
import ./story_row { StoryRow }
import ./wording { stage_name }

view BoardScreen(day: Date) at "/desk/{day}" in Newsroom {
  live board = await Server.board.show(day)

  <title>"{locale.date(day)} edition"</title>
  <header>
    <div>
      <h1>{locale.date(day, :full)}</h1>
      <Stages current={@board.stage}/>
    </div>
    if @board.may_manage { <EditorActions board={@board}/> }
  </header>
  <div class="board">
    <Stories board={@board}/>
    <aside><LimitsPanel board={@board}/></aside>
  </div>
}

view Stories(board: Board) {
  var is_adding = false

  <section class="candidates">
    <header>
      <h2>{board.stories.size.with_noun("story", "stories")}</h2>
      if board.stage is not :published {
        <button class.primary={not board.may_manage} on.click={@is_adding = true}>
          <Icon name={icons.plus}/>
          "Add a story"
        </button>
      }
    </header>
    if board.stories.is_empty() {
      <p class="empty">"No stories yet. Add one that you'd like to see on the front page."</p>
    }
    <ol class="stories">
      for story in board.stories { <StoryRow board={board} story={story}/> }
    </ol>
    if @is_adding {
      <NewStoryDialog day={board.day} on.close={@is_adding = false}/>
    }
  </section>
}

view Stages(current: Stage) {
  <ol class="stages" aria-label="Stages">
    for stage in Stage.all {
      is_done = Int(stage) < Int(current) or current is :published
      <li aria-current={if stage == current { "step" }}>
        <Icon
          name={
            if is_done {
              icons.circle_check
            } else if stage == current {
              icons.circle_dot
            } else {
              icons.circle
            }
          }
        />
        {stage_name(stage)}
      </li>
    }
  </ol>
}
