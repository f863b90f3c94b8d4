// Where the newsroom works on one edition.
import icons { Icon }
import locale
import time { Date }
import ../../src/board
import ../../src/records { Stage }
import ./board_panels { LimitsPanel }
import ./editor_actions { EditorActions }
import ./layout { Newsroom }
import ./wording { stage_name }

view BoardScreen(day: Date) at "/desk/{day}" in Newsroom {
  live board = await Server.board.show(day)

  <title>"{locale.date(day)} edition"</title>
  <header>
    <div>
      <h1>{locale.date(day, :full)}</h1>
      <Stages current={@board.stage}/>
    </div>
    if @board.may_manage { <EditorActions board={@board}/> }
  </header>
  <div class="board">
    <aside><LimitsPanel board={@board}/></aside>
  </div>
}

view Stages(current: Stage) {
  <ol class="stages" aria-label="Stages">
    for stage in Stage.all {
      is_done = Int(stage) < Int(current) or current is :published
      <li aria-current={if stage == current { "step" }}>
        <Icon
          name={
            if is_done {
              icons.circle_check
            } else if stage == current {
              icons.circle_dot
            } else {
              icons.circle
            }
          }
        />
        {stage_name(stage)}
      </li>
    }
  </ol>
}
