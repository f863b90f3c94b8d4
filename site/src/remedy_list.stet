// What editors have done about a story, as every curator sees it.
import ../../share/direction { unmarked }
import ../../src/board { Board, BoardStory }
import ../../src/history { Remedy, Rewording, Status }
import ./layout { Time }

pub view StatusBadge(status: Status?) {
  match status {
    none => {}
    some(:disputed) => <span class="badge warning remedy-status">"Disputed"</span>
    some(:withheld) => <span class="badge danger remedy-status">"Withheld"</span>
    some(:corrected) => <span class="badge warning remedy-status">"Corrected"</span>
    some(:retracted) => <span class="badge danger remedy-status">"Retracted"</span>
  }
}

pub view RemedyList(board: Board, story: BoardStory) {
  <div class="remedies">
    <ol aria-label="Remedies">
      for i, remedy in story.history.remedies key i { <Entry remedy={remedy}/> }
    </ol>
    if story.history.status is some(:withheld) {
      <p class="outcome">"It was still disputed at publishing, so it was withheld for good."</p>
    } else if story.history.status is some(:disputed) and board.stage is not :published {
      <p class="outcome">
        if story.has_my_vote {
          <strong>"You voted for this story. Please think again. "</strong>
        }
        "If it has a slot at publishing and is still disputed, it will be withheld, and nothing will take that slot."
      </p>
    }
  </div>
}

view Entry(remedy: Remedy) {
  <li>
    match remedy.action {
      :disputed(reason) => <Signed remedy={remedy} deed="disputed this" reason={reason}/>
      :lifted => <Signed remedy={remedy} deed="lifted the dispute"/>
      :corrected(reason, rewordings) => {
        <Signed remedy={remedy} deed="corrected this" reason={reason}/>
        for rewording in rewordings { <NewWords rewording={rewording}/> }
      }
      :retracted(reason) => <Signed remedy={remedy} deed="retracted this" reason={reason}/>
    }
  </li>
}

view Signed(remedy: Remedy, deed: Str, reason: Str = "") {
  <p class="signature">
    <bdi>{unmarked(remedy.editor)}</bdi> " {deed} on " <Time at={remedy.at}/> "."
  </p>
  if not reason.is_empty() { <p class="grounds">{reason}</p> }
}

view NewWords(rewording: Rewording) {
  <p class="new-words">
    if rewording.text.is_blank() {
      <span>"The {rewording.part.name} was removed."</span>
    } else {
      <span>"New {rewording.part.name}: "</span>
      <bdi>{rewording.text}</bdi>
    }
  </p>
}
