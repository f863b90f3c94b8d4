// Fills a page from the candidates, and says what crowded out each of the others. It knows nothing
// of the store or the screens.
part lineup_lemmas

import ./records { Limits }

// `entry` is the story's place in the order that they were entered. Topics and sources are compared
// exactly, so each has to be spelled in just one way.
pub data Candidate { entry: Size, votes: Size, topic: Text, source: Text }

pub type Limit = topic | source | page

// A limit that has been reached, and the selected stories that took its slots, in the page's order.
pub data Crowding { limit: Limit, holders: List<Candidate> }

pub data Skipped { story: Candidate, reasons: List<Crowding> }

// Both lists are in order of support.
pub data Lineup { page: List<Candidate> = [], skipped: List<Skipped> = [] }

// Goes through the candidates in order of support, and takes each one that breaks no limit.
pub fn fill(candidates: [Candidate], limits: Limits) -> Lineup {
  claim accounts_for(result, candidates)
  claim is_in_order(result.page)
  claim is_balanced(result.page, limits)
  claim every skipped in result.skipped { is_explained(skipped, result.page, limits) }
  claim every skipped in result.skipped { names_every_limit(skipped, result.page, limits) }

  ranked = by_support(candidates)
  var lineup = Lineup {}
  for done, story in ranked {
    invariant accounts_for(lineup, ranked[..done])
    invariant every skipped in lineup.skipped { is_explained(skipped, lineup.page, limits) }
    invariant every skipped in lineup.skipped { names_every_limit(skipped, lineup.page, limits) }
    invariant every skipped in lineup.skipped {
      every later in done..ranked.size { has_priority(skipped.story, ranked[later]) }
    }

    reasons = reasons_against(story, lineup.page, limits)
    if reasons.is_empty() {
      spec page_before = lineup.page
      lineup.page.push(story)
      prove every skipped in lineup.skipped { is_explained(skipped, lineup.page, limits) } by {
        stays_explained(skipped, page_before, story, limits)
      }

      prove every skipped in lineup.skipped { names_every_limit(skipped, lineup.page, limits) } by {
        still_names_every_limit(skipped, page_before, story, limits)
      }
    } else {
      proof starts_with_every_limit(Skipped { story, reasons }, lineup.page, limits)
      lineup.skipped.push(Skipped { story, reasons })
    }
  }

  lineup
}

pub fn by_support(candidates: [Candidate]) -> List<Candidate> {
  claim is_permutation(result, candidates) and is_in_order(result)

  candidates.sorted_by(story => (-story.votes, story.entry))
}

// Returns each limit that the story would break if it were added to this page.
fn reasons_against(story: Candidate, page: [Candidate], limits: Limits) -> List<Crowding> {
  claim result.is_empty() == has_room(story, page, limits)
  claim are_the_full_limits(result, story, page, limits)
  claim if is_balanced(page, limits) and (every other in page { has_priority(other, story) }) {
    every reason in result { is_true_reason(reason, story, page, limits) }
  }

  same_topic = page.filter(other => other.topic == story.topic)
  same_source = page.filter(other => other.source == story.source)
  var reasons = List<Crowding>()
  if same_topic.size >= limits.per_topic {
    reasons.push(Crowding { limit: :topic, holders: same_topic })
  }

  if same_source.size >= limits.per_source {
    reasons.push(Crowding { limit: :source, holders: same_source })
  }

  if page.size >= limits.slots { reasons.push(Crowding { limit: :page, holders: page }) }
  reasons
}

// How many more votes would put the story on the page, if no other vote changed. It has to get
// ahead of the story that took the last slot, for each limit that's in its way.
pub fn Skipped.votes_short(self) -> Int {
  claim is_enough_to_pass(result, self)

  rivals = @reasons.filter_map(reason => reason.holders.last())
  rivals.map(rival => votes_to_pass(@story, rival)).max() else 0
}

fn votes_to_pass(story: Candidate, rival: Candidate) -> Int {
  rival.votes - story.votes + if story.entry < rival.entry { 0 } else { 1 }
}

// ## What the claims mean
// The code above uses none of these, so that one slip can't change both.

// Every story either runs or is skipped, and none is there twice.
spec fn accounts_for(lineup: Lineup, candidates: [Candidate]) -> Bool {
  every story: Candidate {
    lineup.page.count(it => it == story) + lineup.skipped.count(it => it.story == story)
      == candidates.count(it => it == story)
  }
}

// `a` has more votes than `b`, or as many and was entered no later.
spec fn has_priority(a: Candidate, b: Candidate) -> Bool {
  a.votes > b.votes or (a.votes == b.votes and a.entry <= b.entry)
}

pub spec fn is_in_order(stories: [Candidate]) -> Bool {
  every j in 0..stories.size {
    every i in 0..j { has_priority(stories[i], stories[j]) }
  }
}

pub spec fn is_balanced(page: [Candidate], limits: Limits) -> Bool {
  page.size <= limits.slots
    and (every topic: Text { page.count(it => it.topic == topic) <= limits.per_topic })
    and (every source: Text { page.count(it => it.source == source) <= limits.per_source })
}

spec fn has_room(story: Candidate, page: [Candidate], limits: Limits) -> Bool {
  page.size < limits.slots
    and page.count(it => it.topic == story.topic) < limits.per_topic
    and page.count(it => it.source == story.source) < limits.per_source
}

// There's a reason, and each one names just the selected stories that count toward its limit. They
// fill it, and every one of them has priority over the story that was skipped.
spec fn is_explained(skipped: Skipped, page: [Candidate], limits: Limits) -> Bool {
  not skipped.reasons.is_empty()
    and every reason in skipped.reasons { is_true_reason(reason, skipped.story, page, limits) }
}

pub spec fn is_true_reason(
  reason: Crowding,
  story: Candidate,
  page: [Candidate],
  limits: Limits,
) -> Bool {
  (every holder in reason.holders { has_priority(holder, story) }) and match reason.limit {
    :topic => reason.holders == page.filter(it => it.topic == story.topic)
      and reason.holders.size == limits.per_topic
    :source => reason.holders == page.filter(it => it.source == story.source)
      and reason.holders.size == limits.per_source
    :page => reason.holders == page and page.size == limits.slots
  }
}

// No limit is named twice, and none is left out that the stories ahead of this one had filled.
spec fn names_every_limit(skipped: Skipped, page: [Candidate], limits: Limits) -> Bool {
  every limit: Limit {
    times = skipped.reasons.count(it => it.limit == limit)
    was_full = is_full(limit, skipped.story, ahead_of(skipped.story, page), limits)
    times <= 1 and if was_full { times == 1 }
  }
}

spec fn are_the_full_limits(
  reasons: [Crowding],
  story: Candidate,
  page: [Candidate],
  limits: Limits,
) -> Bool {
  every limit: Limit {
    reasons.count(it => it.limit == limit) == Int(is_full(limit, story, page, limits))
  }
}

pub spec fn outranks(a: Candidate, b: Candidate) -> Bool {
  a.votes > b.votes or (a.votes == b.votes and a.entry < b.entry)
}

// The page as it stood when this story's turn came.
pub spec fn ahead_of(story: Candidate, page: [Candidate]) -> [Candidate] {
  page.filter(it => outranks(it, story))
}

pub spec fn is_full(limit: Limit, story: Candidate, page: [Candidate], limits: Limits) -> Bool {
  page.count(it => competes(limit, it, story)) >= allowance(limit, limits)
}

// Whether two stories count toward the same limit of this kind.
pub spec fn competes(limit: Limit, a: Candidate, b: Candidate) -> Bool {
  match limit {
    :topic => a.topic == b.topic
    :source => a.source == b.source
    :page => true
  }
}

pub spec fn allowance(limit: Limit, limits: Limits) -> Int {
  match limit {
    :topic => limits.per_topic
    :source => limits.per_source
    :page => limits.slots
  }
}

pub spec fn is_enough_to_pass(extra_votes: Int, skipped: Skipped) -> Bool {
  every boosted: Candidate {
    if is_boost(boosted, skipped.story) {
      (boosted.votes - skipped.story.votes >= extra_votes)
        == passes_each_limit(boosted, skipped.reasons)
    }
  }
}

// The same story, with as many votes or more.
spec fn is_boost(boosted: Candidate, story: Candidate) -> Bool {
  boosted == Candidate { ..story, votes: boosted.votes } and boosted.votes >= story.votes
}

// The story is ahead of whichever one took the last slot, for each of these limits.
spec fn passes_each_limit(story: Candidate, reasons: [Crowding]) -> Bool {
  every reason in reasons {
    if reason.holders.last() is some(rival) { outranks(story, rival) }
  }
}

// ## The brief's rule, in one piece

// Each story has its own place in the order of entry, so no two can tie on that too.
pub spec fn is_numbered(candidates: [Candidate]) -> Bool {
  every i in 0..candidates.size { candidates[i].entry == i }
}

spec fn is_ranked(stories: [Candidate]) -> Bool {
  every j in 0..stories.size {
    every i in 0..j { outranks(stories[i], stories[j]) }
  }
}

// The page is in order of support, and a story is on it exactly if those ahead of it left room.
pub spec fn is_the_page(page: [Candidate], candidates: [Candidate], limits: Limits) -> Bool {
  is_ranked(page)
    and (every story in page { candidates.has(story) })
    and every story in candidates {
      page.has(story) == has_room(story, ahead_of(story, page), limits)
    }
}

// `fill` gives that page, and the rule leaves it no choice.
pub proof fn only_one_page_follows_the_rule(
  candidates: [Candidate],
  limits: Limits,
  page: [Candidate],
) {
  require is_numbered(candidates)

  spec lineup = fill(candidates, limits)
  claim is_the_page(page, candidates, limits) == (page == lineup.page)

  gives_the_page(lineup, candidates, limits)
  if is_the_page(page, candidates, limits) { pages_agree(page, lineup.page, candidates, limits) }
}

// If only this story's votes rise, it runs with this many more or any number above that, and with
// no fewer.
pub spec fn is_shortfall(
  extra_votes: Int,
  story: Candidate,
  candidates: [Candidate],
  limits: Limits,
) -> Bool {
  story.entry < candidates.size and every boosted: Candidate {
    every page: List<Candidate> {
      if is_boost(boosted, story)
          and is_the_page(page, candidates.with_item_at(story.entry, boosted), limits) {
        page.has(boosted) == (boosted.votes - story.votes >= extra_votes)
      }
    }
  }
}

// "It needs 2 more votes" is exact.
pub proof fn the_shortfall_is_exact(candidates: [Candidate], limits: Limits, skipped: Skipped) {
  spec lineup = fill(candidates, limits)

  require is_numbered(candidates), lineup.skipped.has(skipped)

  claim is_shortfall(skipped.votes_short(), skipped.story, candidates, limits)

  passing_is_enough(skipped.votes_short(), skipped, lineup, candidates, limits)
}

// ## What must never happen to a curator

// The favorite is never left off, whatever the limits are: no story has priority over the lead.
pub proof fn the_favorite_leads(candidates: [Candidate], limits: Limits, story: Candidate) {
  require candidates.has(story)
  claim fill(candidates, limits).page.first() is some(lead) and has_priority(lead, story)

  spec lineup = fill(candidates, limits)
  prove lineup.page.has(story) or lineup.skipped.any(it => it.story == story)
  if lineup.skipped.first_where(it => it.story == story) is some(skipped) {
    spec holder = skipped.reasons[0].holders[0]
    prove lineup.page.has(holder) and has_priority(holder, story)
  }
}

// A story never loses its slot to one of the same topic and source that has fewer votes.
pub proof fn nobody_jumps_the_queue(candidates: [Candidate], limits: Limits) {
  spec lineup = fill(candidates, limits)
  claim every skipped in lineup.skipped {
    every chosen in lineup.page {
      if chosen.topic == skipped.story.topic and chosen.source == skipped.story.source {
        chosen.votes >= skipped.story.votes
      }
    }
  }
}
