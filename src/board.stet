// One edition as the newsroom sees it: its stories, their votes, and where each one stands.
part board_lemmas

import time { Date }
import server/backend { User }
import ../share/story_text { Details }
import ./account
import ./history { History }
import ./lineup { Candidate, Limit, Lineup, Skipped }
import ./records { Limits, Stage, Story, Vote }
import ./state { State }

// A limit that kept a story off the page, and the slots of the stories that had filled it.
pub data Reason { limit: Limit, slots: List<Int> }

pub data Explanation { reasons: List<Reason>, votes_short: Int }

// Slots count from 1.
pub type Standing = selected(slot: Int) | skipped(Explanation)

// Words that a story no longer has, and the people whose votes were cast for them.
pub data Wording { details: Details, voters: List<Text> }

pub data BoardStory {
  key id: Text,
  details: Details,
  author: Text,
  entered_at: Moment,
  entry: Int,  // its place in the order that the stories were entered
  as_first_voted: Details?,
  earlier_wordings: List<Wording>,
  voters: List<Text>,  // by name, in alphabetical order
  standing: Standing,
  history: History,
  has_my_vote: Bool,
  may_edit: Bool,
  may_remove: Bool,
}

// Someone was disabled, and the edition lost their votes.
pub data Withdrawal { voter: Text, at: Moment }

// The stories are in order of support, so the selected ones are in the order of their slots.
pub data Board {
  day: Date,
  stage: Stage,
  limits: Limits,
  stories: List<BoardStory>,
  voter_count: Int,
  withdrawals: List<Withdrawal>,  // the earliest first
  may_manage: Bool,
}

export query show(user: User, db: State, day: Date) -> Board {
  claim if succeeds { db.saved_edition(day)?.limits == result.limits }
  claim if succeeds { is_true_board(result, db, day) }
  claim if succeeds { has_slots_in_order(result.stories) }

  edition = db.edition(user, day)
  is_open = edition.stage is not :published
  rows = db.stories_of(user, day)
  candidates = db.candidates_of(user, day, rows)
  filled = lineup.fill(candidates, edition.limits)
  ranked = lineup.by_support(candidates)
  stories = ranked.map(candidate => {
    (id, story) = rows[candidate.entry]
    votes = db.votes_on(user, day, id)
    voter_ids = votes.map(((voter_id, _)) => voter_id)
    may_edit = is_open and state.may_change_story(user.id, user.role, story)
    standing = standing_of(candidate, filled)
    BoardStory {
      id,
      details: story.details,
      author: account.name_of(db, story.author_id),
      entered_at: story.entered_at,
      entry: candidate.entry,
      as_first_voted: story.as_first_voted,
      earlier_wordings: earlier_wordings(db, story, votes),
      voters: voter_ids.map(voter_id => account.name_of(db, voter_id)).sorted(),
      standing,
      history: history.of(db, user, day, story, standing is :selected(_)),
      has_my_vote: voter_ids.has(user.id),
      may_edit,
      may_remove: may_edit and voter_ids.is_empty(),
    }
  })

  prove every i, shown in stories { shows_saved_story(shown, ranked[i], rows) }
  prove every i, shown in stories { mirrors(shown.standing, ranked[i], filled) }
  proof standings_are_true(stories, ranked, filled, candidates, edition.limits)
  board = Board {
    day,
    stage: edition.stage,
    limits: edition.limits,
    stories,
    voter_count: db.voter_count(user, day),
    withdrawals: withdrawals(db, user, day),
    may_manage: state.may_manage(user, edition),
  }

  proof board_is_true(board, db, day, rows, candidates, ranked, filled.page)
  board
}

// What the story said at its first vote, and at each vote that it has now, unless it still says
// that.
fn earlier_wordings(db: State, story: Story, votes: [(Text, Vote)]) -> List<Wording> {
  claim every shown in result { shown.details != story.details }
  claim every row in votes {
    if row.1.cast_for is some(words) and words != story.details {
      any shown in result { shown.details == words }
    }
  }

  var voters = Map<Details, List<Text>>()
  if story.as_first_voted is some(first) { voters[first] = [] }
  for (voter_id, vote) in votes {
    if vote.cast_for is some(words) {
      voters.get_or_insert(words, []).push(account.name_of(db, voter_id))
    }
  }

  voters.retain((words, _) => words != story.details)
  voters.map((details, names) => Wording { details, voters: names.sorted() })
}

fn withdrawals(db: State, user: User, day: Date) -> List<Withdrawal> {
  all = db.withdrawals_from(user, day).flat_map(((voter_id, times)) => {
    times.map(at => Withdrawal { voter: account.name_of(db, voter_id), at })
  })

  all.sorted_by(it => it.at)
}

fn standing_of(story: Candidate, filled: Lineup) -> Standing {
  claim mirrors(result, story, filled)

  skipped = filled.skipped.first_where(other => other.story.entry == story.entry)
    else return :selected(slot_of(story, filled))

  reasons = skipped.reasons.map(reason => {
    Reason { limit: reason.limit, slots: reason.holders.map(holder => slot_of(holder, filled)) }
  })

  :skipped(Explanation { reasons, votes_short: skipped.votes_short() })
}

fn slot_of(story: Candidate, filled: Lineup) -> Int {
  claim is_slot_of(result, story, filled.page)

  position = filled.page.find_where(other => other.entry == story.entry)
  (position else panic("a story that isn't skipped is on the page")) + 1
}

// ## What the claims mean
// The code above uses none of these, so that one slip can't change both.

// The board has each of the day's saved stories once, in order of support, with its votes and its
// standing on the page that those votes give.
spec fn is_true_board(board: Board, db: State, day: Date) -> Bool {
  any rows: List<(Text, Story)> {
    any candidates: List<Candidate> {
      any ranked: List<Candidate> {
        any page: List<Candidate> {
          db.are_stories_of(day, rows)
            and db.is_tally(day, rows, candidates)
            and lineup.is_the_page(page, candidates, board.limits)
            and is_permutation(ranked, candidates)
            and lineup.is_in_order(ranked)
            and board.stories.size == ranked.size
            and (every i, shown in board.stories { shows_saved_story(shown, ranked[i], rows) })
            and has_true_standings(board.stories, ranked, page, candidates, board.limits)
        }
      }
    }
  }
}

spec fn shows_saved_story(shown: BoardStory, story: Candidate, rows: [(Text, Story)]) -> Bool {
  rows.get(story.entry) is some((id, saved))
    and shown.id == id
    and shown.details == saved.details
    and shown.as_first_voted == saved.as_first_voted
    and shown.entry == story.entry
    and shown.voters.size == story.votes
}

spec fn has_true_standings(
  stories: [BoardStory],
  ranked: [Candidate],
  page: [Candidate],
  candidates: [Candidate],
  limits: Limits,
) -> Bool {
  stories.size == ranked.size and every i, shown in stories {
    is_true_standing(shown.standing, ranked[i], page, candidates, limits)
  }
}

// The screen finds a slot's headline by counting down the selected stories.
spec fn has_slots_in_order(stories: [BoardStory]) -> Bool {
  every i, shown in stories.filter(it => it.standing is :selected(_)) {
    shown.standing is :selected(slot) and slot == i + 1
  }
}

// A selected story is in its slot. A skipped one has one reason for each limit that the stories
// ahead of it had filled, and no other, and is told just how many more votes it needs.
spec fn is_true_standing(
  standing: Standing,
  story: Candidate,
  page: [Candidate],
  candidates: [Candidate],
  limits: Limits,
) -> Bool {
  match standing {
    :selected(slot) => 1 <= slot <= page.size and page[slot - 1] == story
    :skipped(Explanation { reasons, votes_short }) => not page.has(story)
      and not reasons.is_empty()
      and (every limit: Limit {
        reasons.count(it => it.limit == limit)
          == Int(lineup.is_full(limit, story, lineup.ahead_of(story, page), limits))
      })
      and (every reason in reasons { names_the_rivals(reason, story, page, limits) })
      and lineup.is_shortfall(votes_short, story, candidates, limits)
  }
}

// The slots are just those of the selected stories that count toward the limit, in order. They
// fill it, and each of them outranks the story.
spec fn names_the_rivals(
  reason: Reason,
  story: Candidate,
  page: [Candidate],
  limits: Limits,
) -> Bool {
  rivals = page.filter(it => lineup.competes(reason.limit, it, story))
  reason.slots.size == rivals.size
    and rivals.size == lineup.allowance(reason.limit, limits)
    and every i, slot in reason.slots {
      1 <= slot <= page.size and page[slot - 1] == rivals[i] and lineup.outranks(rivals[i], story)
    }
}
