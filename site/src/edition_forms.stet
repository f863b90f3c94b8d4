// The editor's forms.
import editing { Draft }
import locale
import router
import time { Date }
import widgets/dialog
import ../../src/editions { ListedEdition }
import ../../src/records { Limits }
import ./layout { Field, FormFooter }

const first_limits = Limits { slots: 6, per_topic: 2, per_source: 2 }

// It suggests the first day that has no edition, and the limits of the latest one.
pub view StartEditionDialog(editions: List<ListedEdition>, on.close) {
  var suggested_day = first_free_day(editions, locale.local_date(Clock.now()))
  var suggested_limits = editions.first()?.limits else first_limits
  var draft = Draft<Limits>.blank().preset((edit new) => new.set(@suggested_limits))

  action start(day: Date, limits: Limits) {
    skip if running

    await Server.editions.start(day, limits)
    router.push("/desk/{day}")
  }

  <dialog.Dialog class="wide-dialog" aria-label="New edition" on.close={on.close()}>
    <form edits={edit @draft} key="new edition" on.submit={start(form)}>
      <h2>"New edition"</h2>
      <Field label="Day" name="day" type="date" value={@suggested_day} required/>
      <LimitFields limits={edit @draft}/>
      <FormFooter submit="Start" on.cancel={on.close()}/>
    </form>
  </dialog.Dialog>
}

fn first_free_day(editions: [ListedEdition], today: Date?) -> Date? {
  var day = try today
  while editions.any(edition => edition.day == day) { day = try day.plus_days(1) }
  day
}

pub view LimitsDialog(day: Date, limits: Limits, on.close) {
  var draft = Draft.of(limits)

  <dialog.Dialog class="wide-dialog" aria-label="Limits" on.close={on.close()}>
    <form
      edits={edit @draft}
      key={day}
      on.submit={
        await Server.editions.set_limits(day, form)
        await on.close()
      }
    >
      <h2>"Limits"</h2>
      <LimitFields limits={edit @draft}/>
      <FormFooter submit="Save" on.cancel={on.close()}/>
    </form>
  </dialog.Dialog>
}

view LimitFields(edit limits: Draft<Limits>) {
  <div class="field-row">
    <Field label="Slots on the page" type="number" value={edit @limits.slots} required/>
    <Field label="Most for one topic" type="number" value={edit @limits.per_topic} required/>
    <Field label="Most for one source" type="number" value={edit @limits.per_source} required/>
  </div>
  <p class="hint">"You can change these until you open voting. Then they lock."</p>
}
