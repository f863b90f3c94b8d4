// How an editor disputes, corrects or retracts a story.
import calls { Seen }
import time { Date }
import widgets/dialog
import ../../share/story_text { Details }
import ../../src/board { BoardStory }
import ../../src/remedies { Version }
import ./layout { Field, FormFooter }
import ./story_forms { LinkField, SummaryField }
import ./wording { quoted }

pub table RemedyForm | label: Str {
  dispute            | "Dispute"
  correct            | "Correct"
  retract            | "Retract"
}

const public_hint =
  "Visitors will read this, with its time but not your name. It can't be edited afterward."

fn version_of(day: Date, story: BoardStory) -> Version {
  Version { day, id: story.id, details: story.details, remedy_count: story.history.remedies.size }
}

pub view RemedyButtons(day: Date, story: BoardStory, on.open: RemedyForm) {
  live decision = calls.deciding_on(version_of(day, story))

  for offer in story.history.offers {
    match offer {
      :dispute => <OpenButton kind={:dispute} story={story} on.click={on.open(:dispute)}/>
      :correct => <OpenButton kind={:correct} story={story} on.click={on.open(:correct)}/>
      :retract => <OpenButton kind={:retract} story={story} on.click={on.open(:retract)}/>
      :lift => <button
        class="link"
        aria-label="Lift the dispute of {story.details.headline}"
        on.click={await Server.remedies.lift_dispute(@decision.seen)}
      >
        "Lift the dispute"
      </button>
    }
  }
}

view OpenButton(kind: RemedyForm, story: BoardStory, ...button) {
  <button class="link" aria-label="{kind.label} {story.details.headline}" ...>{kind.label}</button>
}

pub view RemedyDialog(kind: RemedyForm, day: Date, story: BoardStory, on.close) {
  // The dialog covers the board, so the editor hasn't seen a change that comes while it's open.
  var opened = story

  // allow(unchecked-edit): no refresh changes `opened`, so the server refuses every stale press.
  live seen = Seen.of(version_of(day, @opened))
  live current = @opened.details.as_corrected(@opened.history.corrected_words)

  <dialog.Dialog class="wide-dialog" aria-label="{kind.label} story" on.close={on.close()}>
    match kind {
      :dispute => <DisputeForm seen={@seen} headline={@current.headline} on.close={on.close()}/>
      :correct => <CorrectionForm seen={@seen} current={@current} on.close={on.close()}/>
      :retract => <RetractionForm seen={@seen} headline={@current.headline} on.close={on.close()}/>
    }
  </dialog.Dialog>
}

view DisputeForm(seen: Seen<Version>, headline: Str, on.close) {
  <form
    key={seen.value.id}
    on.submit={
      await Server.remedies.dispute(seen, form)
      await on.close()
    }
  >
    <h2>"Dispute {quoted(headline)}"</h2>
    <p>
      "Its votes stay, and its voters are asked to think again. If it has a slot at publishing and is still disputed, it will be withheld."
    </p>
    <ReasonField hint="Curators will read this, with your name. Visitors won't."/>
    <FormFooter submit="Dispute story" on.cancel={on.close()}/>
  </form>
}

view CorrectionForm(seen: Seen<Version>, current: Details, on.close) {
  // An earlier release may have saved a line break, and the field would drop it and join two words.
  live headline = current.headline.replace("\n", " ").replace("\r", " ")

  <form
    key={seen.value.id}
    on.submit={
      await Server.remedies.correct(seen, form)
      await on.close()
    }
  >
    <h2>"Correct story"</h2>
    <p>"Visitors will get only the new words. To just add a note, leave them as they are."</p>
    <Field label="Headline" name="headline" value={@headline} required autocomplete="off"/>
    <Field label="Source" name="source" value={current.source} required autocomplete="off"/>
    <SummaryField name="summary" value={current.summary}/>
    <LinkField name="link" value={current.link}/>
    <ReasonField hint={public_hint}/>
    <FormFooter submit="Publish correction" on.cancel={on.close()}/>
  </form>
}

view RetractionForm(seen: Seen<Version>, headline: Str, on.close) {
  <form
    key={seen.value.id}
    on.submit={
      await Server.remedies.retract(seen, form)
      await on.close()
    }
  >
    <h2>"Retract {quoted(headline)}?"</h2>
    <p>
      <strong>"This is final. "</strong>
      "Visitors will get only a notice in its place, without its words, topic, source or corrections."
    </p>
    <ReasonField hint={public_hint}/>
    <FormFooter submit="Retract for good" is_destructive={true} on.cancel={on.close()}/>
  </form>
}

view ReasonField(hint: Str) {
  <div>
    <label>
      "Reason"
      <textarea name="reason" rows="3" required aria-describedby="reason-hint"></textarea>
    </label>
  </div>
  <p class="hint" id="reason-hint">{hint}</p>
}
