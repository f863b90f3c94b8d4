// The panels beside an edition's stories.
import icons { Icon }
import ../../src/board { Board }
import ./edition_forms { LimitsDialog }
import ./remedy_list { StatusBadge }
import ./standings { page_of }
import ./wording { slots_phrase }

pub view LimitsPanel(board: Board) {
  var is_editing = false

  <section class="card panel">
    <header>
      <h2>"Limits"</h2>
      if board.stage is not :gathering {
        <span class="badge"><Icon name={icons.lock}/>"Locked"</span>
      } else if board.may_manage {
        <button class="small" on.click={@is_editing = true}>"Change limits"</button>
      }
    </header>
    <dl class="limits">
      <div><dt>"Slots"</dt><dd>"{board.limits.slots}"</dd></div>
      <div><dt>"Per topic"</dt><dd>"{board.limits.per_topic}"</dd></div>
      <div><dt>"Per source"</dt><dd>"{board.limits.per_source}"</dd></div>
    </dl>
    if board.stage is :gathering and not board.stories.is_empty() {
      <p class="forecast">
        "Taken in the order entered, the stories so far would fill {page_of(board).size} of {slots_phrase(board.limits.slots)}."
      </p>
    }
    if @is_editing {
      <LimitsDialog day={board.day} limits={board.limits} on.close={@is_editing = false}/>
    }
  </section>
}

// The page in miniature. `marked` has the slots that crowded out the story under the pointer.
pub view PagePanel(board: Board, marked: List<Int>) {
  live page = page_of(board)
  live empty_slots = board.limits.slots - @page.size

  <section class="card panel page-panel">
    <header>
      <h2>
        if board.stage is not :published {
          "The page so far"
        } else if @page.any(story => story.history.status is some(:withheld)) {
          "What was selected"
        } else {
          "What ran"
        }
      </h2>
      <span class="muted">"{@page.size} of {slots_phrase(board.limits.slots)}"</span>
    </header>
    <ol class="miniature">
      for position, story in @page {
        <li class.marked={marked.has(position + 1)}>
          <span class="slot small">"{position + 1}"</span>
          <a href="#story-{story.id}">{story.details.headline}</a>
          <StatusBadge status={story.history.status}/>
        </li>
      }
    </ol>
    if @empty_slots > 0 {
      <p class="vacancy">
        "{@empty_slots.with_noun("slot is", "slots are")} empty, since no other story fits the limits."
      </p>
    }
  </section>
}

// How much of its limit each topic and source has used. This shows where there's still room.
pub view BalancePanel(board: Board) {
  live page = page_of(board)

  <section class="card panel">
    <h2>"Balance"</h2>
    <Shares
      title="Topics"
      names={@page.map(story => Text(story.details.topic))}
      limit={board.limits.per_topic}
    />
    <Shares
      title="Sources"
      names={@page.map(story => Text(story.details.source))}
      limit={board.limits.per_source}
    />
  </section>
}

// `names` has a name for each selected story.
view Shares(title: Str, names: List<Text>, limit: Int) {
  <div>
    <h3>{title}</h3>
    <ul class="shares" aria-label={title}>
      for name in Set.of(names).keys() {
        taken = names.count(other => other == name)
        <li class.full={taken >= limit}>
          <span class="name">{name}</span>
          <span class="pips" aria-hidden="true">
            for pip in 0..limit { <span class.taken={pip < taken}></span> }
          </span>
          <span class="number">"{taken} of {limit}"</span>
        </li>
      }
    </ul>
  </div>
}

// Until there's a page to show, this says how one will be made.
pub view MethodPanel() {
  <section class="card panel">
    <h2>"How the page is filled"</h2>
    <p class="method">
      <strong>"Votes come first. "</strong>
      "Stories are taken in order of their votes, and the one that was entered first wins a tie."
    </p>
    <p class="method">
      <strong>"Limits keep it balanced. "</strong>
      "A story is skipped only if the page is full, or its topic or source has all the slots it may take."
    </p>
    <p class="method">
      <strong>"You're told why. "</strong>
      "Each skipped story lists the ones that crowded it out."
    </p>
  </section>
}
