// The panels beside an edition's stories.
import icons { Icon }
import ../../src/board { Board }
import ./edition_forms { LimitsDialog }

pub view LimitsPanel(board: Board) {
  var is_editing = false

  <section class="card panel">
    <header>
      <h2>"Limits"</h2>
      if board.stage is not :gathering {
        <span class="badge"><Icon name={icons.lock}/>"Locked"</span>
      } else if board.may_manage {
        <button class="small" on.click={@is_editing = true}>"Change limits"</button>
      }
    </header>
    <dl class="limits">
      <div><dt>"Slots"</dt><dd>"{board.limits.slots}"</dd></div>
      <div><dt>"Per topic"</dt><dd>"{board.limits.per_topic}"</dd></div>
      <div><dt>"Per source"</dt><dd>"{board.limits.per_source}"</dd></div>
    </dl>
    if @is_editing {
      <LimitsDialog day={board.day} limits={board.limits} on.close={@is_editing = false}/>
    }
  </section>
}
