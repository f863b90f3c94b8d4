// What disabling someone does to their votes.
part of state

// Takes all of someone's votes out of the editions that haven't been published, and leaves a
// notice in each one that had any.
pub fn State.withdraw_votes(edit self, tx: Tx, voter_id: Str) {
  require is_disabled(tx, voter_id)
  claim every day: Date {
    if @is_unpublished(day) {
      @has_withdrawn(old self, day, voter_id, tx.now)
    } else {
      @has_same_votes(old self, day)
    }
  }

  days = @editions.all().keys()
  for done, day in days {
    invariant every other: Date {
      if days[..done].has(other) and @is_unpublished(other) {
        @has_withdrawn(old self, other, voter_id, tx.now)
      } else {
        @has_same_votes(old self, other)
      }
    }

    if @editions.get(day)?.stage != :published { @withdraw_from(day, voter_id, tx.now) }
  }
}

fn State.withdraw_from(edit self, day: Date, voter_id: Str, now: Moment) {
  claim @has_withdrawn(old self, day, voter_id, now)
  claim every other: Date { other == day or @has_same_votes(old self, other) }

  theirs = @votes.all().under(day).keys().filter(key => key.2 == voter_id)
  prove every key in theirs {
    key.0 == day and key.2 == voter_id and @votes.row(key) is not none
  }

  prove every story_id: Text {
    if @has_vote(day, story_id, voter_id) { theirs.has((day, story_id, voter_id)) }
  }

  if theirs.is_empty() { return }
  for done, key in theirs {
    invariant every other: (Date, Text, Text) {
      @votes.row(other) == if theirs[..done].has(other) { none } else { (old @votes).row(other) }
    }

    @votes.remove(key)
  }

  @withdrawals.put((day, voter_id), (@withdrawals.get((day, voter_id)) else []) + [now])
}

// ## What the claims mean
// The code above uses none of these, so that one slip can't change both.

spec fn State.is_unpublished(self, day: Date) -> Bool {
  @editions.row(day)?.stage is some(:gathering | :voting)
}

// The day's votes and notices are as they were.
spec fn State.has_same_votes(self, before: State, day: Date) -> Bool {
  every voter_id: Text {
    @withdrawals.row((day, voter_id)) == before.withdrawals.row((day, voter_id))
      and every story_id: Text {
        @votes.row((day, story_id, voter_id)) == before.votes.row((day, story_id, voter_id))
      }
  }
}

// The leaver has no vote on that day, and has one more notice there exactly if they had any.
// Everyone else's votes and notices are as they were.
spec fn State.has_withdrawn(self, before: State, day: Date, leaver_id: Str, now: Moment) -> Bool {
  had_votes = any story_id: Text { before.has_vote(day, story_id, leaver_id) }
  every voter_id: Text {
    (if voter_id == leaver_id and had_votes {
      @withdrawals.row((day, voter_id)) is some(times)
        and times == (before.withdrawals.row((day, voter_id)) else []) + [now]
    } else {
      @withdrawals.row((day, voter_id)) == before.withdrawals.row((day, voter_id))
    })
      and every story_id: Text {
        @votes.row((day, story_id, voter_id))
          == if voter_id == leaver_id { none } else { before.votes.row((day, story_id, voter_id)) }
      }
  }
}
