// Turns a day's saved stories and votes into its page.
part of state

// Each comes with its id, in the order that they were entered.
fn State.entered(self, day: Date) -> List<(Text, Story)> {
  claim @are_stories_of(day, result)

  rows = @stories.all().under(day).to_list()
  prove every row in rows { row.0.0 == day and @stories.row(row.0) == row.1 }
  prove every j in 0..rows.size {
    every i in 0..j { rows[i].0.1 < rows[j].0.1 }
  }

  rows.map(((key, story)) => (key.1, story))
}

// A day's stories as the page is filled from them.
fn State.candidates(self, day: Date, rows: [(Text, Story)]) -> List<Candidate> {
  claim @is_tally(day, rows, result)

  List.filled_by(rows.size, entry => {
    (id, story) = rows[entry]
    Candidate {
      entry,
      votes: @votes.count_under((day, id)),
      topic: spelling.key(story.details.topic),
      source: spelling.key(story.details.source),
    }
  })
}

// The stories that a day's votes select, in the order of their slots. Disputes play no part in it.
fn State.selection(self, day: Date, limits: Limits) -> List<Story> {
  claim @is_selection(day, limits, result)
  claim has_fair_shares(result.map(it => it.details), limits)

  rows = @entered(day)
  candidates = @candidates(day, rows)
  selected = lineup.fill(candidates, limits).page
  proof lineup.only_one_page_follows_the_rule(candidates, limits, selected)
  stories = selected.map(story => rows[story.entry].1)
  prove are_saved(stories, selected, rows)
  prove lineup.is_the_page(selected, candidates, limits)
  spec words = stories.map(it => it.details)
  prove every name: Text {
    words.count(it => spelling.key(it.topic) == name) == selected.count(it => it.topic == name)
      and words.count(it => spelling.key(it.source) == name)
        == selected.count(it => it.source == name)
  } by {
    same_shares(words, selected, name)
  }

  stories
}

// The page that a day's votes give, less the stories that are disputed.
fn State.filled_page(self, day: Date, limits: Limits) -> FrontPage {
  claim @is_page_of_votes(day, limits, result)
  claim has_fair_shares(result.stories, result.limits)

  selected = @selection(day, limits)
  stories = selected.filter(story => not story.is_disputed()).map(story => story.details)
  prove stories == selected.filter(it => not has_open_dispute(it)).map(it => it.details)
  prove selected.size - stories.size == selected.count(it => has_open_dispute(it))
  FrontPage { stories, limits, withheld: selected.size - stories.size }
}

// ## What the claims mean
// The code above uses none of these, so that one slip can't change both.

// `rows` has each story that's saved for the day, and no other, in the order of their ids.
pub spec fn State.are_stories_of(self, day: Date, rows: [(Text, Story)]) -> Bool {
  (every row in rows { @stories.row((day, row.0)) == row.1 })
    and (every id: Text {
      if @stories.row((day, id)) is not none {
        any row in rows { row.0 == id }
      }
    })
    and every j in 0..rows.size {
      every i in 0..j { rows[i].0 < rows[j].0 }
    }
}

// Each story has a candidate, with its place in the order of entry, and its saved votes, topic and
// source.
pub spec fn State.is_tally(
  self,
  day: Date,
  rows: [(Text, Story)],
  candidates: [Candidate],
) -> Bool {
  candidates.size == rows.size and every place in 0..rows.size {
    (id, story) = rows[place]
    candidates[place].entry == place
      and candidates[place].votes == @votes.count_in(:under((day, id)))
      and candidates[place].topic == spelling.key(story.details.topic)
      and candidates[place].source == spelling.key(story.details.source)
  }
}

// Each slot has the saved story that was selected for it.
spec fn are_saved(stories: [Story], selected: [Candidate], rows: [(Text, Story)]) -> Bool {
  stories.size == selected.size and every slot in 0..selected.size {
    selected[slot].entry < rows.size and stories[slot] == rows[selected[slot].entry].1
  }
}

spec fn State.is_selection(self, day: Date, limits: Limits, stories: [Story]) -> Bool {
  any rows: List<(Text, Story)> {
    any candidates: List<Candidate> {
      any selected: List<Candidate> {
        @are_stories_of(day, rows)
          and @is_tally(day, rows, candidates)
          and lineup.is_the_page(selected, candidates, limits)
          and are_saved(stories, selected, rows)
      }
    }
  }
}

// Its latest dispute hasn't been lifted.
pub spec fn has_open_dispute(story: Story) -> Bool {
  story.disputes.size > 0 and story.disputes[story.disputes.size - 1].action != :lift
}

// The page has the saved words of the selected stories, in order, but only a count of those that
// are disputed.
pub spec fn State.is_page_of_votes(self, day: Date, limits: Limits, page: FrontPage) -> Bool {
  page.limits == limits and any selected: List<Story> {
    @is_selection(day, limits, selected)
      and page.stories == selected.filter(it => not has_open_dispute(it)).map(it => it.details)
      and page.withheld == selected.count(it => has_open_dispute(it))
  }
}

// No topic or source has more than its share, however it's spelled.
spec fn has_fair_shares(stories: [Details], limits: Limits) -> Bool {
  stories.size <= limits.slots and every name: Text {
    stories.count(it => spelling.key(it.topic) == name) <= limits.per_topic
      and stories.count(it => spelling.key(it.source) == name) <= limits.per_source
  }
}

proof fn same_shares(stories: [Details], selected: [Candidate], name: Text) {
  require stories.size == selected.size
  require every slot in 0..stories.size {
    spelling.key(stories[slot].topic) == selected[slot].topic
      and spelling.key(stories[slot].source) == selected[slot].source
  }

  claim stories.count(it => spelling.key(it.topic) == name)
    == selected.count(it => it.topic == name)
  claim stories.count(it => spelling.key(it.source) == name)
    == selected.count(it => it.source == name)

  if selected.size > 0 {
    same_shares(stories[..stories.size - 1], selected[..selected.size - 1], name)
  }
}
