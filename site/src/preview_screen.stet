// An edition as visitors would see it. An editor publishes from here, so they've seen all of it.
import calls
import icons { Icon }
import locale
import router
import time { Date }
import widgets/dialog
import widgets/toasts
import ../../share/story_text { Details }
import ../../src/board { Board }
import ../../src/publishing { Preview }
import ./layout { Newsroom }
import ./newspaper { Newspaper }
import ./wording { quoted, slots_phrase }

view PreviewScreen(day: Date) at "/desk/{day}/preview" in Newsroom {
  live board = await Server.board.show(day)
  live preview = await Server.publishing.preview(day)
  live page = @preview.page
  live decision = calls.deciding_on(@preview)

  action publish() {
    skip if running

    // This is asked now, since the day may have begun while the screen was open.
    waits_until = await Server.publishing.waits_until(day)

    // The answer is about this page, whatever `decision` has moved on to by the time that it comes.
    asked = @decision.seen
    detail = consequences(@board, asked.value, waits_until)
    question = "Publish the edition of {locale.date(day, :long)}?"
    if await dialog.confirm(question, detail: detail, accept: "Publish") {
      await Server.publishing.publish(asked)
      toasts.show("The edition has been published.", kind: :success)
      router.push("/editions/{day}")
    }
  }

  <title>"Preview"</title>
  <div class="row">
    <a class="button ghost" href="/desk/{day}">
      <Icon name={icons.arrow_left}/>"Back to the stories"
    </a>
    <p class="muted end">
      if @board.stage is :published {
        "This edition has been published."
      } else {
        "Visitors can't see this yet, and votes can still change it."
      }
    </p>
    if @board.may_manage and @board.stage is :voting and not @page.places.is_empty() {
      <button class="primary" on.click={publish()}>
        <Icon name={icons.send}/>"Publish this page"
      </button>
    }
  </div>
  if @board.stage is not :published and not @preview.withheld.is_empty() {
    <p class="alert warning withholding">
      {withholding(@preview.withheld)}
      if @page.places.is_empty() { " That leaves no story, so this page can't be published." }
    </p>
  }
  <div class="card sheet"><Newspaper page={@page} source_count={@preview.source_count}/></div>
}

fn withholding(stories: [Details]) -> Text {
  headlines = locale.list(stories.map(story => quoted(story.headline)))
  verb = if stories.size == 1 { "is" } else { "are" }
  "{headlines} {verb} disputed, and will be withheld for good."
}

fn consequences(board: Board, preview: Preview, waits_until: Moment?) -> Text {
  page = preview.page
  var detail = "This ends the voting. Afterward, a story can only be corrected or retracted."
  if not preview.withheld.is_empty() { detail.add(" {withholding(preview.withheld)}") }
  empty_slots = page.limits.slots - page.places.size
  if empty_slots > 0 { detail.add(" It leaves {slots_phrase(empty_slots)} empty.") }
  if board.voter_count == 0 { detail.add(" Nobody has voted yet.") }
  if waits_until is some(beginning) {
    detail.add(" It won't be the home page until its day begins somewhere on Earth,")
    detail.add(" on {locale.date_time(beginning)} your time. It will be in the archive at once.")
  }

  detail
}
