// The buttons at the top of a board, which depend on its stage. Those that can't be undone ask
// first.
import calls
import icons { Icon }
import router
import time { Date }
import widgets/dialog
import ../../src/board { Board }
import ../../src/editions { Plan }
import ./wording { limits_phrase }

pub view NextStep(board: Board) {
  <div class="row">
    match board.stage {
      :gathering => if board.may_manage {
        if board.stories.is_empty() { <DeleteButton day={board.day}/> }
        <OpenVotingButton plan={Plan { day: board.day, limits: board.limits }}/>
      }
      :voting => <a
        class="button"
        class.primary={board.may_manage}
        href="/desk/{board.day}/preview"
      >
        <Icon name={icons.eye}/>
        if board.may_manage { "Preview and publish" } else { "Preview" }
      </a>
      :published => <a class="button primary" href="/editions/{board.day}">
        <Icon name={icons.newspaper}/>
        "Read the edition"
      </a>
    }
  </div>
}

view DeleteButton(day: Date) {
  <button
    class="ghost"
    on.click={
      if await dialog.confirm("Delete this edition?", accept: "Delete", is_destructive: true) {
        await Server.editions.delete(day)
        router.push("/desk")
      }
    }
  >
    "Delete edition"
  </button>
}

view OpenVotingButton(plan: Plan) {
  live decision = calls.deciding_on(plan)

  <button
    class="primary"
    on.click={
      asked = @decision.seen
      limits = limits_phrase(asked.value.limits)
      detail = "The page will have {limits}. You can't change that afterward."
      if await dialog.confirm(
        "Open voting?",
        detail: detail,
        accept: "Lock the limits and open voting",
      ) {
        await Server.editions.open_voting(asked)
      }
    }
  >
    <Icon name={icons.vote}/>
    "Open voting"
  </button>
}
