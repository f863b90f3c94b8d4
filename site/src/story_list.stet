// An edition's stories, with the skipped ones among the rest, where their turn came.
import icons { Icon }
import widgets/tabs
import ../../src/board { Board, BoardStory }
import ./standings { as_entered }
import ./story_forms { NewStoryDialog }
import ./story_row { StoryRow }

// In the order of entry, the rows stay still while the votes come in.
pub table Order | label: Str {
  support       | "By votes"
  entry         | "As entered"
}

// `on.point` is given the id of the story that the pointer or the focus is on.
pub view StoryList(board: Board, edit order: Order, on.point: Text?) {
  live is_gathering = board.stage is :gathering
  live shown_order = if @is_gathering { Order.entry } else { @order }
  live shown = if @shown_order is :entry { as_entered(board) } else { board.stories }
  var is_adding = false

  <section class="candidates">
    <header>
      <hgroup>
        <h2>{board.stories.size.with_noun("story", "stories")}</h2>
        <p>{progress(board)}</p>
      </hgroup>
      if board.stage is not :published {
        <button class.primary={not board.may_manage} on.click={@is_adding = true}>
          <Icon name={icons.plus}/>
          "Add a story"
        </button>
      }
    </header>
    if board.stories.is_empty() {
      <p class="empty">"No stories yet. Add one that you'd like to see on the front page."</p>
    } else {
      // Every stage draws the rows in this one place, so that a row's open dialog carries over.
      <tabs.Tabs
        id="order"
        aria-label="Order"
        items={Order.all}
        selected={@shown_order}
        disabled={if @is_gathering { [Int(Order.support)] } else { [] }}
        on.select={@order = value}
      >
        view label(choice) { {choice.label} }
      </tabs.Tabs>
      <tabs.Panel id="order">
        <Rows board={board} stories={@shown} on.point={on.point(value)}/>
      </tabs.Panel>
    }
    if @is_adding {
      <NewStoryDialog day={board.day} on.close={@is_adding = false}/>
    }
  </section>
}

view Rows(board: Board, stories: List<BoardStory>, on.point: Text?) {
  <ol class="stories" on.pointerleave={on.point(none)} on.focusout={on.point(none)}>
    for story in stories {
      <StoryRow
        board={board}
        story={story}
        on.pointerenter={on.point(story.id)}
        on.focusin={on.point(story.id)}
      />
    }
  </ol>
}

fn progress(board: Board) -> Text {
  mine = board.stories.count(story => story.has_my_vote)
  match board.stage {
    :gathering => "Voting starts when an editor opens it."
    :voting if mine == 0 => "{turnout(board)} Vote for every story that you'd run."
    :voting => "{turnout(board)} You've backed {mine.with_noun("story", "stories")}."
    :published => "{board.voter_count.with_noun("person", "people")} voted."
  }
}

fn turnout(board: Board) -> Text {
  if board.voter_count == 0 { return "Nobody has voted yet." }
  "{board.voter_count.with_noun("person has", "people have")} voted so far."
}
