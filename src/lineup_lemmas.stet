// The steps that lineup.stet's proofs need. What they prove is stated there.
part of lineup

// ## One turn of `fill`

// A story that fits counts toward no limit that's full, so taking it leaves the reasons true.
proof fn stays_explained(skipped: Skipped, page: [Candidate], taken: Candidate, limits: Limits) {
  require is_explained(skipped, page, limits), has_room(taken, page, limits)
  claim is_explained(skipped, page + [taken], limits)
}

proof fn starts_with_every_limit(skipped: Skipped, page: [Candidate], limits: Limits) {
  require are_the_full_limits(skipped.reasons, skipped.story, page, limits)
  claim names_every_limit(skipped, page, limits)

  prove every limit: Limit {
    ahead_of(skipped.story, page).count(it => competes(limit, it, skipped.story))
      <= page.count(it => competes(limit, it, skipped.story))
  }
}

proof fn still_names_every_limit(
  skipped: Skipped,
  page: [Candidate],
  taken: Candidate,
  limits: Limits,
) {
  require names_every_limit(skipped, page, limits), has_priority(skipped.story, taken)
  claim names_every_limit(skipped, page + [taken], limits)

  prove ahead_of(skipped.story, page + [taken]) == ahead_of(skipped.story, page)
}

// ## The whole page

// All that `fill` claims.
pub spec fn is_lineup(lineup: Lineup, candidates: [Candidate], limits: Limits) -> Bool {
  accounts_for(lineup, candidates)
    and is_in_order(lineup.page)
    and is_balanced(lineup.page, limits)
    and (every skipped in lineup.skipped { is_explained(skipped, lineup.page, limits) })
    and (every skipped in lineup.skipped { names_every_limit(skipped, lineup.page, limits) })
}

proof fn appears_once(candidates: [Candidate], story: Candidate) {
  require is_numbered(candidates)
  claim candidates.count(it => it == story) <= 1

  if candidates.size > 0 { appears_once(candidates[..candidates.size - 1], story) }
}

pub proof fn has_one_place(lineup: Lineup, candidates: [Candidate], story: Candidate) {
  require is_numbered(candidates), accounts_for(lineup, candidates)
  claim lineup.page.count(it => it == story) <= 1
  claim candidates.has(story)
    == (lineup.page.has(story) or lineup.skipped.any(it => it.story == story))
  claim not (lineup.page.has(story) and lineup.skipped.any(it => it.story == story))

  appears_once(candidates, story)
}

proof fn page_is_ranked(lineup: Lineup, candidates: [Candidate]) {
  require is_numbered(candidates), accounts_for(lineup, candidates), is_in_order(lineup.page)
  claim is_ranked(lineup.page)

  prove every j in 0..lineup.page.size {
    every i in 0..j { outranks(lineup.page[i], lineup.page[j]) }
  } by {
    has_one_place(lineup, candidates, lineup.page[i])
    has_one_place(lineup, candidates, lineup.page[j])
  }
}

proof fn selected_had_room(story: Candidate, page: [Candidate], limits: Limits) {
  require is_balanced(page, limits), page.has(story)
  claim has_room(story, ahead_of(story, page), limits)

  prove ahead_of(story, page).size < page.size
  prove ahead_of(story, page).count(it => it.topic == story.topic)
    < page.count(it => it.topic == story.topic)
  prove ahead_of(story, page).count(it => it.source == story.source)
    < page.count(it => it.source == story.source)
}

proof fn skipped_had_no_room(skipped: Skipped, page: [Candidate], limits: Limits) {
  require is_explained(skipped, page, limits)
  require every other in page { other.entry != skipped.story.entry }
  claim not has_room(skipped.story, ahead_of(skipped.story, page), limits)

  reason_was_full(skipped.reasons[0], skipped.story, page, limits)
}

proof fn reason_was_full(reason: Crowding, story: Candidate, page: [Candidate], limits: Limits) {
  require is_true_reason(reason, story, page, limits)
  require every other in page { other.entry != story.entry }
  claim is_full(reason.limit, story, ahead_of(story, page), limits)

  rivals_ahead(reason.limit, story, page)
  prove page.count(it => competes(reason.limit, it, story)) == allowance(reason.limit, limits) by {
    cases reason.limit
  }
}

pub proof fn names_just_the_full_limits(skipped: Skipped, page: [Candidate], limits: Limits) {
  require is_explained(skipped, page, limits), names_every_limit(skipped, page, limits)
  require every other in page { other.entry != skipped.story.entry }
  claim are_the_full_limits(skipped.reasons, skipped.story, ahead_of(skipped.story, page), limits)

  prove every reason in skipped.reasons {
    is_full(reason.limit, skipped.story, ahead_of(skipped.story, page), limits)
  } by {
    reason_was_full(reason, skipped.story, page, limits)
  }
}

// A story meets all of its rivals on the page only if every one of them outranks it.
proof fn rivals_ahead(limit: Limit, story: Candidate, page: [Candidate]) {
  spec ahead = ahead_of(story, page).count(it => competes(limit, it, story))
  spec all = page.count(it => competes(limit, it, story))
  claim ahead <= all
  claim (ahead == all) == every other in page {
    if competes(limit, other, story) { outranks(other, story) }
  }

  if page.size > 0 { rivals_ahead(limit, story, page[..page.size - 1]) }
}

pub proof fn gives_the_page(lineup: Lineup, candidates: [Candidate], limits: Limits) {
  require is_numbered(candidates), is_lineup(lineup, candidates, limits)
  claim is_the_page(lineup.page, candidates, limits)

  page_is_ranked(lineup, candidates)
  prove every story in lineup.page { candidates.has(story) } by {
    has_one_place(lineup, candidates, story)
  }

  prove every story in candidates {
    lineup.page.has(story) == has_room(story, ahead_of(story, lineup.page), limits)
  } by {
    has_one_place(lineup, candidates, story)
    if lineup.skipped.first_where(it => it.story == story) is some(skipped) {
      skipped_had_no_room(skipped, lineup.page, limits)
    } else {
      selected_had_room(story, lineup.page, limits)
    }
  }
}

// ## Two pages

proof fn same_stories_same_order(a: [Candidate], b: [Candidate]) {
  require is_ranked(a), is_ranked(b)
  require every story in a { b.has(story) }
  require every story in b { a.has(story) }
  claim a == b

  same_members_sorted(a, b, (x, y) => outranks(x, y))
}

// Whether a story runs depends only on those that outrank it, so this goes up the ranking.
proof fn agree_ahead_of(
  story: Candidate,
  a: [Candidate],
  a_candidates: [Candidate],
  b: [Candidate],
  b_candidates: [Candidate],
  limits: Limits,
) {
  require is_the_page(a, a_candidates, limits), is_the_page(b, b_candidates, limits)
  require every other in a_candidates {
    if outranks(other, story) { b_candidates.has(other) }
  }

  require every other in b_candidates {
    if outranks(other, story) { a_candidates.has(other) }
  }

  claim ahead_of(story, a) == ahead_of(story, b)
  decreases ((1 << 56) - story.votes, story.entry)

  prove every other in ahead_of(story, a) { ahead_of(story, b).has(other) } by {
    agree_ahead_of(other, a, a_candidates, b, b_candidates, limits)
  }

  prove every other in ahead_of(story, b) { ahead_of(story, a).has(other) } by {
    agree_ahead_of(other, a, a_candidates, b, b_candidates, limits)
  }

  same_stories_same_order(ahead_of(story, a), ahead_of(story, b))
}

proof fn pages_agree(a: [Candidate], b: [Candidate], candidates: [Candidate], limits: Limits) {
  require is_the_page(a, candidates, limits), is_the_page(b, candidates, limits)
  claim a == b

  prove every story in candidates { a.has(story) == b.has(story) } by {
    agree_ahead_of(story, a, candidates, b, candidates, limits)
  }

  same_stories_same_order(a, b)
}

pub proof fn page_keeps_the_ranking(
  page: [Candidate],
  ranked: [Candidate],
  candidates: [Candidate],
  limits: Limits,
) {
  require is_numbered(candidates), is_the_page(page, candidates, limits)
  require is_permutation(ranked, candidates), is_in_order(ranked)
  claim ranked.filter(it => page.has(it)) == page

  prove every j in 0..ranked.size {
    every i in 0..j { outranks(ranked[i], ranked[j]) }
  } by {
    appears_once(candidates, ranked[i])
    prove ranked.count(it => it == ranked[i]) <= 1
    prove candidates.has(ranked[i]) and candidates.has(ranked[j])
  }

  same_stories_same_order(ranked.filter(it => page.has(it)), page)
}

// ## More votes

pub proof fn passing_is_enough(
  extra_votes: Int,
  skipped: Skipped,
  lineup: Lineup,
  candidates: [Candidate],
  limits: Limits,
) {
  require is_numbered(candidates), is_lineup(lineup, candidates, limits)
  require lineup.skipped.has(skipped), is_enough_to_pass(extra_votes, skipped)
  claim is_shortfall(extra_votes, skipped.story, candidates, limits)

  gives_the_page(lineup, candidates, limits)
  has_one_place(lineup, candidates, skipped.story)
  spec entry = skipped.story.entry
  prove entry < candidates.size and candidates[entry] == skipped.story
  prove every boosted: Candidate {
    every page: List<Candidate> {
      if is_boost(boosted, skipped.story)
          and is_the_page(page, candidates.with_item_at(entry, boosted), limits) {
        page.has(boosted) == passes_each_limit(boosted, skipped.reasons)
      }
    }
  } by {
    spec new_candidates = candidates.with_item_at(entry, boosted)
    prove new_candidates[entry] == boosted
    agree_ahead_of(boosted, lineup.page, candidates, page, new_candidates, limits)
    room_comes_by_passing(skipped, boosted, lineup.page, limits)
  }
}

proof fn room_comes_by_passing(
  skipped: Skipped,
  boosted: Candidate,
  page: [Candidate],
  limits: Limits,
) {
  require is_ranked(page), every other in page { other.entry != boosted.entry }
  require is_explained(skipped, page, limits), names_every_limit(skipped, page, limits)
  require is_boost(boosted, skipped.story)

  spec ahead = ahead_of(boosted, page)
  claim has_room(boosted, ahead, limits) == passes_each_limit(boosted, skipped.reasons)

  prove every reason in skipped.reasons {
    reason.holders.last() is some(rival)
      and is_full(reason.limit, boosted, ahead, limits) == not outranks(boosted, rival)
  } by {
    full_until_passed(reason, skipped.story, boosted, page, limits)
  }

  prove every limit: Limit {
    if is_full(limit, boosted, ahead, limits) { skipped.reasons.any(it => it.limit == limit) }
  } by {
    fewer_ahead(limit, skipped.story, boosted, page)
  }

  room_by_limit(boosted, ahead, limits)
}

proof fn room_by_limit(story: Candidate, page: [Candidate], limits: Limits) {
  claim has_room(story, page, limits)
    == not (is_full(:topic, story, page, limits)
      or is_full(:source, story, page, limits)
      or is_full(:page, story, page, limits))
}

proof fn fewer_ahead(limit: Limit, story: Candidate, boosted: Candidate, page: [Candidate]) {
  require is_boost(boosted, story)
  claim ahead_of(boosted, page).count(it => competes(limit, it, boosted))
    <= ahead_of(story, page).count(it => competes(limit, it, story))

  if page.size > 0 { fewer_ahead(limit, story, boosted, page[..page.size - 1]) }
}

proof fn full_until_passed(
  reason: Crowding,
  story: Candidate,
  boosted: Candidate,
  page: [Candidate],
  limits: Limits,
) {
  require is_ranked(page), every other in page { other.entry != boosted.entry }
  require is_true_reason(reason, story, page, limits)
  require is_boost(boosted, story)
  claim reason.holders.last() is some(rival)
    and is_full(reason.limit, boosted, ahead_of(boosted, page), limits)
      == not outranks(boosted, rival)

  prove reason.holders == page.filter(it => competes(reason.limit, it, boosted))
      and reason.holders.size == allowance(reason.limit, limits) by {
    cases reason.limit
  }

  prove is_ranked(reason.holders)

  rivals_ahead(reason.limit, boosted, page)
}
