// How an editor disputes a story, or lifts that.
import calls { Seen }
import time { Date }
import widgets/dialog
import ../../src/board { BoardStory }
import ../../src/history { Offer }
import ../../src/remedies { Version }

fn version_of(day: Date, story: BoardStory) -> Version {
  Version { day, id: story.id, details: story.details, remedy_count: story.history.remedies.size }
}

// `on.open` is given a remedy that needs a form.
pub view RemedyButtons(day: Date, story: BoardStory, on.open: Offer) {
  live decision = calls.deciding_on(version_of(day, story))
  live headline = story.details.headline

  for offer in story.history.offers {
    match offer {
      :dispute => <button class="link" aria-label="Dispute {@headline}" on.click={on.open(offer)}>
        "Dispute"
      </button>
      :lift => <button
        class="link"
        aria-label="Lift the dispute of {@headline}"
        on.click={await Server.remedies.lift_dispute(@decision.seen)}
      >
        "Lift the dispute"
      </button>
    }
  }
}

pub view RemedyDialog(day: Date, story: BoardStory, on.close) {
  // The dialog covers the board, so the editor hasn't seen a change that comes while it's open.
  var opened = story
  live seen = Seen.of(version_of(day, @opened))

  <dialog.Dialog class="wide-dialog" aria-label="Dispute story" on.close={on.close()}>
    <form
      key={story.id}
      on.submit={
        await Server.remedies.dispute(@seen, form)
        await on.close()
      }
    >
      <h2>"Dispute “{@opened.details.headline}”"</h2>
      <p>
        "Its votes stay, and its voters are asked to think again. If it has a slot at publishing and is still disputed, it will be withheld."
      </p>
      <ReasonField hint="Curators will read this, with your name. Visitors won't."/>
      <footer>
        <button type="button" on.click={on.close()}>"Cancel"</button>
        <button class="primary">"Dispute story"</button>
      </footer>
    </form>
  </dialog.Dialog>
}

view ReasonField(hint: Str) {
  <div>
    <label>
      "Reason" <textarea name="reason" rows="3" required aria-describedby="reason-hint"></textarea>
    </label>
  </div>
  <p class="hint" id="reason-hint">{hint}</p>
}
