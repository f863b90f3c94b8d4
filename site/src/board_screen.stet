// Where the newsroom works on one edition.
import icons { Icon }
import locale
import time { Date }
import ../../share/direction { unmarked }
import ../../src/board { Board, Withdrawal }
import ../../src/records { Stage }
import ./board_panels { BalancePanel, LimitsPanel, MethodPanel, PagePanel }
import ./next_step { NextStep }
import ./layout { Newsroom, Time }
import ./standings { rival_slots }
import ./story_list { Order, StoryList }
import ./wording { stage_name }

view BoardScreen(day: Date, edit order: Order = :support) at "/desk/{day}" in Newsroom {
  live board = await Server.board.show(day)
  var pointed_id: Text? = none
  live pointed = @board.stories.first_where(story => story.id == @pointed_id)

  <title>"{locale.date(day)} edition"</title>
  <header>
    <div>
      <h1>{locale.date(day, :full)}</h1>
      <Stages current={@board.stage}/>
    </div>
    <NextStep board={@board}/>
  </header>
  if not @board.withdrawals.is_empty() { <Withdrawals withdrawals={@board.withdrawals}/> }
  <div class="board">
    <StoryList board={@board} order={edit @order} on.point={@pointed_id = value}/>
    <aside>
      <LimitsPanel board={@board}/>
      if @board.stage is not :gathering and not @board.stories.is_empty() {
        <BalancePanel board={@board}/>
        <PagePanel board={@board} marked={@pointed.map(story => rival_slots(story)) else []}/>
      } else {
        <MethodPanel/>
      }
    </aside>
  </div>
}

view Withdrawals(withdrawals: List<Withdrawal>) {
  <ul class="alert warning withdrawals" aria-label="Withdrawn votes">
    for i, withdrawal in withdrawals key i {
      <li>
        <bdi>{unmarked(withdrawal.voter)}</bdi>
        "'s votes were withdrawn when their account was disabled on "
        <Time at={withdrawal.at}/>
        "."
      </li>
    }
  </ul>
}

view Stages(current: Stage) {
  <ol class="stages" aria-label="Stages">
    for stage in Stage.all {
      is_done = Int(stage) < Int(current) or current is :published
      <li aria-current={if stage == current { "step" }}>
        <Icon
          name={
            if is_done {
              icons.circle_check
            } else if stage == current {
              icons.circle_dot
            } else {
              icons.circle
            }
          }
        />
        {stage_name(stage)}
      </li>
    }
  </ol>
}
