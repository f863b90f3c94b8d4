// The buttons that move an edition on. Each asks first, since none can be undone.
import calls
import icons { Icon }
import router
import time { Date }
import widgets/dialog
import ../../src/board { Board }
import ../../src/editions { Plan }
import ./wording { limits_phrase }

pub view EditorActions(board: Board) {
  <div class="row">
    if board.stage is :gathering {
      if board.stories.is_empty() { <DeleteButton day={board.day}/> }
      <OpenVotingButton plan={Plan { day: board.day, limits: board.limits }}/>
    }
  </div>
}

view DeleteButton(day: Date) {
  <button
    class="ghost"
    on.click={
      if await dialog.confirm("Delete this edition?", accept: "Delete", is_destructive: true) {
        await Server.editions.delete(day)
        router.push("/desk")
      }
    }
  >
    "Delete edition"
  </button>
}

view OpenVotingButton(plan: Plan) {
  live decision = calls.deciding_on(plan)

  <button
    class="primary"
    on.click={
      detail = "The page will have {limits_phrase(plan.limits)}. You can't change that afterward."
      if await dialog.confirm(
        "Open voting?",
        detail: detail,
        accept: "Lock the limits and open voting",
      ) {
        await Server.editions.open_voting(@decision.seen)
      }
    }
  >
    <Icon name={icons.vote}/>
    "Open voting"
  </button>
}
