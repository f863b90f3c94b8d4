// The steps that board.stet's proofs need. What they prove is stated there.
part of board

spec fn is_slot_of(slot: Int, story: Candidate, page: [Candidate]) -> Bool {
  1 <= slot <= page.size and page[slot - 1].entry == story.entry
}

// The standing says what the lineup does, with slots in place of stories.
spec fn mirrors(standing: Standing, story: Candidate, filled: Lineup) -> Bool {
  match standing {
    :selected(slot) => is_slot_of(slot, story, filled.page)
    :skipped(explanation) => any skipped in filled.skipped {
      skipped.story.entry == story.entry and mirrors_skipped(explanation, skipped, filled.page)
    }
  }
}

spec fn mirrors_skipped(explanation: Explanation, skipped: Skipped, page: [Candidate]) -> Bool {
  lineup.is_enough_to_pass(explanation.votes_short, skipped)
    and explanation.reasons.size == skipped.reasons.size
    and every i, reason in explanation.reasons { mirrors_reason(reason, skipped.reasons[i], page) }
}

spec fn mirrors_reason(reason: Reason, crowding: lineup.Crowding, page: [Candidate]) -> Bool {
  reason.limit == crowding.limit
    and reason.slots.size == crowding.holders.size
    and every i, slot in reason.slots { is_slot_of(slot, crowding.holders[i], page) }
}

// This names the lists that `is_true_board` asks for, so the prover doesn't have to search for
// them.
proof fn board_is_true(
  board: Board,
  db: State,
  day: Date,
  rows: List<(Text, Story)>,
  candidates: List<Candidate>,
  ranked: List<Candidate>,
  page: List<Candidate>,
) {
  require db.are_stories_of(day, rows), db.is_tally(day, rows, candidates)
  require lineup.is_the_page(page, candidates, board.limits)
  require is_permutation(ranked, candidates), lineup.is_in_order(ranked)
  require board.stories.size == ranked.size
  require every i, shown in board.stories { shows_saved_story(shown, ranked[i], rows) }
  require has_true_standings(board.stories, ranked, page, candidates, board.limits)
  claim is_true_board(board, db, day)
}

proof fn standings_are_true(
  stories: [BoardStory],
  ranked: [Candidate],
  filled: Lineup,
  candidates: [Candidate],
  limits: Limits,
) {
  require lineup.is_numbered(candidates), lineup.is_lineup(filled, candidates, limits)
  require is_permutation(ranked, candidates),
    lineup.is_in_order(ranked),
    stories.size == ranked.size
  require every i, shown in stories { mirrors(shown.standing, ranked[i], filled) }
  claim lineup.is_the_page(filled.page, candidates, limits)
  claim has_true_standings(stories, ranked, filled.page, candidates, limits)
  claim has_slots_in_order(stories)

  lineup.gives_the_page(filled, candidates, limits)
  prove every i, shown in stories {
    is_true_standing(shown.standing, ranked[i], filled.page, candidates, limits)
  } by {
    mirror_is_true(shown.standing, ranked[i], filled, candidates, limits)
  }

  lineup.page_keeps_the_ranking(filled.page, ranked, candidates, limits)
  prove every i, shown in stories { is_placed(shown.standing, ranked[i], filled.page) }
  selected_line_up(stories, ranked, filled.page)
}

spec fn is_placed(standing: Standing, story: Candidate, page: [Candidate]) -> Bool {
  if standing is :selected(slot) {
    1 <= slot <= page.size and page[slot - 1] == story
  } else {
    not page.has(story)
  }
}

proof fn selected_line_up(stories: [BoardStory], ranked: [Candidate], page: [Candidate]) {
  require stories.size == ranked.size
  require every i, shown in stories { is_placed(shown.standing, ranked[i], page) }

  spec selected = stories.filter(it => it.standing is :selected(_))
  spec on_page = ranked.filter(it => page.has(it))
  claim selected.size == on_page.size and every i, shown in selected {
    shown.standing is :selected(_) and is_placed(shown.standing, on_page[i], page)
  }

  if stories.size > 0 {
    selected_line_up(stories[..stories.size - 1], ranked[..stories.size - 1], page)
  }
}

proof fn mirror_is_true(
  standing: Standing,
  story: Candidate,
  filled: Lineup,
  candidates: [Candidate],
  limits: Limits,
) {
  require lineup.is_numbered(candidates), lineup.is_lineup(filled, candidates, limits)
  require candidates.has(story), mirrors(standing, story, filled)
  claim is_true_standing(standing, story, filled.page, candidates, limits)

  lineup.gives_the_page(filled, candidates, limits)
  if standing is :skipped(explanation) {
    prove every skipped in filled.skipped {
      if skipped.story.entry == story.entry and mirrors_skipped(explanation, skipped, filled.page) {
        is_true_standing(standing, story, filled.page, candidates, limits)
      }
    } by {
      lineup.has_one_place(filled, candidates, skipped.story)
      prove skipped.story == story
      explanation_is_true(explanation, skipped, filled, candidates, limits)
    }
  }
}

proof fn explanation_is_true(
  explanation: Explanation,
  skipped: Skipped,
  filled: Lineup,
  candidates: [Candidate],
  limits: Limits,
) {
  require lineup.is_numbered(candidates), lineup.is_lineup(filled, candidates, limits)
  require filled.skipped.has(skipped), mirrors_skipped(explanation, skipped, filled.page)
  claim is_true_standing(:skipped(explanation), skipped.story, filled.page, candidates, limits)

  lineup.gives_the_page(filled, candidates, limits)
  lineup.has_one_place(filled, candidates, skipped.story)
  lineup.passing_is_enough(explanation.votes_short, skipped, filled, candidates, limits)
  prove every other in filled.page { other.entry != skipped.story.entry }
  lineup.names_just_the_full_limits(skipped, filled.page, limits)
  prove every limit: Limit {
    explanation.reasons.count(it => it.limit == limit)
      == skipped.reasons.count(it => it.limit == limit)
  } by {
    same_limits(explanation.reasons, skipped.reasons, limit)
  }

  prove every i, reason in explanation.reasons {
    names_the_rivals(reason, skipped.story, filled.page, limits)
  } by {
    slots_are_true(reason, skipped.reasons[i], skipped.story, filled.page, candidates, limits)
  }
}

proof fn same_limits(reasons: [Reason], crowdings: [lineup.Crowding], limit: Limit) {
  require reasons.size == crowdings.size,
    every i, reason in reasons { reason.limit == crowdings[i].limit }
  claim reasons.count(it => it.limit == limit) == crowdings.count(it => it.limit == limit)

  if reasons.size > 0 {
    same_limits(reasons[..reasons.size - 1], crowdings[..reasons.size - 1], limit)
  }
}

proof fn slots_are_true(
  reason: Reason,
  crowding: lineup.Crowding,
  story: Candidate,
  page: [Candidate],
  candidates: [Candidate],
  limits: Limits,
) {
  require lineup.is_numbered(candidates),
    every other in page { candidates.has(other) and other.entry != story.entry }
  require lineup.is_true_reason(crowding, story, page, limits),
    mirrors_reason(reason, crowding, page)
  claim names_the_rivals(reason, story, page, limits)

  prove crowding.holders == page.filter(it => lineup.competes(reason.limit, it, story))
      and crowding.holders.size == lineup.allowance(reason.limit, limits) by {
    cases reason.limit
  }

  prove every other in page {
    other.entry < candidates.size and candidates[other.entry] == other
  }

  prove every holder in crowding.holders { page.has(holder) }
}
