// The forms that enter a story and edit one.
import editing { Draft }
import text_search
import time { Date }
import widgets/combobox
import widgets/dialog
import widgets/toasts
import ../../share/story_text { Details, Label }
import ../../src/board { BoardStory }
import ../../src/stories
import ./layout { Field, FormFooter }

pub view NewStoryDialog(day: Date, on.close) {
  var draft = Draft<Details>.blank()

  <dialog.Dialog class="wide-dialog" aria-label="New story" on.close={on.close()}>
    <form
      edits={edit @draft}
      key={day}
      on.submit={
        _ = await Server.stories.add(day, form)
        form.reset()
        toasts.show("Your story has been entered.", kind: :success)
        await on.close()
      }
    >
      <h2>"New story"</h2>
      <StoryFields details={edit @draft}/>
      <FormFooter submit="Enter story" on.cancel={on.close()}/>
    </form>
  </dialog.Dialog>
}

pub view EditStoryDialog(day: Date, story: BoardStory, on.close) {
  var draft = Draft.of(story.details)
  live is_locked = story.as_first_voted is not none

  // A vote may come in while the form is open, and then what was typed in these can't be saved.
  task undo_relabeling {
    restart on @is_locked

    if @is_locked {
      @draft.topic.set(story.details.topic)
      @draft.source.set(story.details.source)
    }
  }

  <dialog.Dialog class="wide-dialog" aria-label="Edit story" on.close={on.close()}>
    <form
      edits={edit @draft}
      key={story.id}
      on.submit={
        await Server.stories.update(day, story.id, form)
        await on.close()
      }
    >
      <h2>"Edit story"</h2>
      <StoryFields details={edit @draft} is_locked={@is_locked}/>
      <FormFooter submit="Save" on.cancel={on.close()}/>
    </form>
  </dialog.Dialog>
}

view StoryFields(edit details: Draft<Details>, is_locked: Bool = false) {
  live known = Server.stories.suggestions()

  <Field label="Headline" value={edit @details.headline} required autofocus autocomplete="off"/>
  <fieldset class="field-row" disabled={is_locked}>
    <LabelField label="Topic" value={edit @details.topic} known={@known?.topics else []}/>
    <LabelField label="Source" value={edit @details.source} known={@known?.sources else []}/>
  </fieldset>
  <p class="hint" role="status">
    if is_locked {
      "Someone has voted for this story, so its topic and source are locked."
    } else {
      "The topic and the source lock when the story gets its first vote."
    }
  </p>
  <SummaryField value={edit @details.summary}/>
  <LinkField value={edit @details.link}/>
}

// The form that corrects a story has these two as well. Its fields have names, and no draft.

pub view SummaryField(...textarea) {
  <div><label>"Summary (optional)" <textarea rows="3" ...></textarea></label></div>
}

pub view LinkField(...input) {
  <Field label="Link (optional)" inputmode="url" placeholder="https://" .../>
}

// It offers the names that are in use, since a limit only counts stories that share one.
view LabelField(label: Str, edit value: Draft<Label>, known: List<Text>) {
  live matches = known.filter(name => text_search.contains(name, @value.text()))

  <div>
    <label>
      {label}
      <combobox.Combobox
        text={@value.text()}
        options={@matches}
        no_options=""
        required
        form-part={edit @value}
        on.input={editing.enter(edit @value, value)}
        on.pick={editing.enter(edit @value, value)}
      >
        view row(name) { {name} }
      </combobox.Combobox>
    </label>
  </div>
}
