// The rules that every change has to follow, whichever mutation or job made it. If one is
// broken, nothing is saved. Those that are followed by `proved require` are also proved of every
// mutation, including any that's added later. state.tests breaks each of them on purpose.
part of state

pub State is saved_state.Stored {
  keeps_members = true
  keeps_jobs = true
  staff_role = Role.editor.rank()  // The lowest rank for an export that takes `Staff`.

  fn rules(before: State, after: State, edit tx: Tx) {
    // A new table won't compile until it's listed here, and then it needs a rule.
    State {
      names,
      editions,
      front_pages,
      stories: _,
      votes: _,
      withdrawals: _,
      notes: _,
      signatures: _,
      invitations: _,
    } = after

    is_editor = tx.role >= Role.editor.rank()

    only_own_name = names.all_changes(before.names, (member_id, _, _) => member_id == tx.user_id)
    tx.guard_rule("only an editor can set someone else's name", only_own_name or is_editor)

    // This isn't an invariant, since an earlier release may have saved a name twice.
    free_names = new_names_are_free(before, after)
    kept_names = tx.keeps_rule("nobody takes a name that someone else has", free_names)
    proved require kept_names

    // These rest on the accounts, which a proof can't see.
    tx.guard_rule(
      "an invitation's sender is recorded, for as long as it's waiting",
      invitations_are_recorded(before, after, tx),
    )

    tx.guard_rule(
      "no invitation waits once its sender is disabled or demoted",
      senders_keep_their_ranks(after, tx),
    )

    only_editors = editions.all_changes(before.editions, (_, _, _) => is_editor)
    kept_editors = tx.keeps_rule("only an editor can change an edition", only_editors)
    proved require kept_editors

    in_order = stages_are_in_order(before, after)
    kept_order = tx.keeps_rule("an edition goes through its stages in order", in_order)
    proved require kept_order

    same_limits = limits_stay_locked(before, after)
    kept_limits = tx.keeps_rule("the limits lock when voting opens", same_limits)
    proved require kept_limits

    is_open = stories_are_unpublished(before, after)
    kept_open = tx.keeps_rule("stories change only in an unpublished edition", is_open)
    proved require kept_open

    own_stories = stories_are_theirs(before, after, tx.user_id, is_editor)
    kept_authors = tx.keeps_rule("a story is its author's, or an editor's, to change", own_stories)
    proved require kept_authors

    same_labels = labels_stay_locked(before, after)
    kept_labels = tx.keeps_rule("a topic and a source lock at the first vote", same_labels)
    proved require kept_labels

    true_locks = locks_come_from_votes(before, after, tx.user_id)
    kept_locks = tx.keeps_rule("only a vote locks a story, and records what it said", true_locks)
    proved require kept_locks

    is_signed = disputes_are_recorded(before, after, tx, is_editor)
    kept_disputes = tx.keeps_rule("only an editor disputes a story, and on the record", is_signed)
    proved require kept_disputes

    // This rests on the order of `tx.new_id`, which the store promises but a proof can't see.
    tx.guard_rule(
      "a new story goes after those already entered",
      new_stories_go_last(before, after),
    )

    own_votes = votes_are_theirs(before, after, tx, is_editor)
    kept_votes = tx.keeps_rule("only its voter changes a vote, unless they're disabled", own_votes)
    proved require kept_votes

    is_told = withdrawals_are_recorded(before, after, tx)
    kept_notices = tx.keeps_rule("a withdrawal of votes is recorded, for good", is_told)
    proved require kept_notices

    true_votes = votes_record_their_words(before, after)
    kept_words = tx.keeps_rule("a vote records the words that it was cast for", true_votes)
    proved require kept_words

    // A correction doesn't edit the saved page. Visitors read that through its notes.
    same_pages = front_pages.all_old_rows(before.front_pages, _ => false)
    kept_pages = tx.keeps_rule("a published page never changes", same_pages)
    proved require kept_pages

    is_noted = notes_are_recorded(before, after, tx, is_editor)
    kept_notes = tx.keeps_rule("only an editor adds a note, dated, signed and for good", is_noted)
    proved require kept_notes

    has_room = notes_have_room(before, after)
    kept_room = tx.keeps_rule("a note is on a story that ran, and can still take it", has_room)
    proved require kept_room

    tx.guard_rule("a note takes no source over its limit", notes_keep_limits(before, after))

    is_result = pages_follow_votes(before, after)
    kept_results = tx.keeps_rule("what's published is the page that the votes gave", is_result)
    proved require kept_results

    // That test calls `filled_page`, which also makes the page. This says the same without it.
    if not tx.skips_proof {
      proved require new_pages_are_by_the_rule(before, after)
    }
  }

  // These are about how the rows agree, so a new release also tests them on the rows it finds.
  fn invariants(before: State, after: State, edit checks: saved_state.Checks) {
    has_edition = stories_have_editions(before, after)
    kept_editions = checks.keeps_rule("every story is in an edition", has_edition)
    proved require kept_editions

    has_story = votes_have_locked_stories(before, after)
    kept_stories = checks.keeps_rule("every vote is for a story, and locks it", has_story)
    proved require kept_stories

    pages_match = pages_match_stages(before, after)
    kept_stages = checks.keeps_rule("just the published editions can be read", pages_match)
    proved require kept_stages

    // This looks at the page itself, so it would notice a slip in what `lineup.fill` is given.
    within_limits = after.front_pages.all_changes(before.front_pages, (_, _, page) => {
      page.map(it => is_within_limits(it)) else true
    })

    kept_limits = checks.keeps_rule("a published page is within its limits", within_limits)
    proved require kept_limits
  }
}

// ## Names

// Another spelling of their own name isn't a new one.
fn new_names_are_free(before: State, after: State) -> Bool {
  after.names.all_changes(before.names, (id, old_name, new_name) => {
    wanted = spelling.likeness(new_name else return true)
    (old_name is some(previous) and spelling.likeness(previous) == wanted)
      or after.names.all()
        .to_list()
        .all(((other_id, other)) => other_id == id or spelling.likeness(other) != wanted)
  })
}

// ## Invitations

fn invitations_are_recorded(before: State, after: State, tx: Tx) -> Bool {
  after.invitations.all_changes(before.invitations, (invitee_id, _, new_sender) => {
    sender = new_sender else return tx.members.get(invitee_id)?.invited != true
    sender.id == tx.user_id and sender.rank == tx.role
  })
}

// This reads every row, since changing an account edits none of them.
fn senders_keep_their_ranks(after: State, tx: Tx) -> Bool {
  after.invitations.all().values().all(sender => {
    tx.members.get(sender.id) is some(member) and not member.disabled and member.role >= sender.rank
  })
}

// ## Editions

// A stage is none before an edition is started, and after it's deleted.
fn stages_are_in_order(before: State, after: State) -> Bool {
  after.editions.all_changes(before.editions, (_, old_edition, new_edition) => {
    match (old_edition?.stage, new_edition?.stage) {
      (none, some(:gathering)) | (some(:gathering), none) => true
      (some(:gathering), some(:voting)) | (some(:voting), some(:published)) => true
      (old_stage, new_stage) => old_stage == new_stage
    }
  })
}

fn limits_stay_locked(before: State, after: State) -> Bool {
  after.editions.all_changes(before.editions, (_, old_edition, new_edition) => {
    previous = old_edition else return true
    previous.stage is :gathering or new_edition?.limits == previous.limits
  })
}

// ## Stories

fn stories_are_unpublished(before: State, after: State) -> Bool {
  after.stories.all_changes(before.stories, ((day, _), _, _) => {
    after.editions.get(day)?.stage != :published
  })
}

// Anyone's vote may lock a story, so `as_first_voted` is left to the two rules that follow.
fn stories_are_theirs(before: State, after: State, user_id: Str, is_editor: Bool) -> Bool {
  after.stories.all_changes(before.stories, (_, old_story, new_story) => {
    previous = old_story else return new_story?.author_id == user_id
    may_change = previous.author_id == user_id or is_editor
    current = new_story else return may_change
    current.author_id == previous.author_id
      and current.entered_at == previous.entered_at
      and (may_change or current.details == previous.details)
  })
}

// The lock already binds the change that sets it.
fn labels_stay_locked(before: State, after: State) -> Bool {
  after.stories.all_changes(before.stories, (_, old_story, new_story) => {
    (some(previous), some(current)) = (old_story, new_story) else return true
    if previous.as_first_voted is none and current.as_first_voted is none { return true }
    current.details.topic == previous.details.topic
      and current.details.source == previous.details.source
      and (previous.as_first_voted is none or current.as_first_voted == previous.as_first_voted)
  })
}

// Otherwise anyone could lock a rival's story, or show curators words that it never had.
fn locks_come_from_votes(before: State, after: State, user_id: Str) -> Bool {
  after.stories.all_changes(before.stories, ((day, id), old_story, new_story) => {
    current = new_story else return true
    if current.as_first_voted is none or old_story?.as_first_voted is not none { return true }
    as_it_stood = old_story?.details else current.details
    current.as_first_voted == as_it_stood and after.votes.has((day, id, user_id))
  })
}

// A story's disputes only grow, by a step in the caller's name, until the story itself is removed.
fn disputes_are_recorded(before: State, after: State, tx: Tx, is_editor: Bool) -> Bool {
  after.stories.all_changes(before.stories, (_, old_story, new_story) => {
    current = new_story else return true
    earlier = old_story?.disputes else []
    if current.disputes == earlier { return true }
    step = current.disputes.last() else return false
    is_editor
      and current.disputes == earlier + [step]
      and step.editor_id == tx.user_id
      and step.at == tx.now
  })
}

// A tie goes to the story whose id sorts first, so that has to be the one that was entered first.
fn new_stories_go_last(before: State, after: State) -> Bool {
  after.stories.all_changes(before.stories, ((day, id), old_story, _) => {
    old_story is not none or before.stories.all().under(day).after((day, id)).count() == 0
  })
}

fn stories_have_editions(before: State, after: State) -> Bool {
  State { editions, stories, .. } = after
  stories.all_changes(before.stories, ((day, _), _, story) => story is none or editions.has(day))
    and editions.all_changes(before.editions, (day, _, edition) => {
      edition is not none or stories.count_under(day) == 0
    })
}

// ## Votes

// A voter changes their own vote while voting is open. Anyone else can only withdraw it, by
// disabling them before the edition is published.
fn votes_are_theirs(before: State, after: State, tx: Tx, is_editor: Bool) -> Bool {
  after.votes.all_changes(before.votes, ((day, _, voter_id), _, new_vote) => {
    stage = after.editions.get(day)?.stage
    if voter_id == tx.user_id and stage == :voting { return true }
    is_editor and new_vote is none and stage != :published and is_disabled(tx, voter_id)
  })
}

// Otherwise an editor could sway a vote unseen, by disabling someone and enabling them again.
fn withdrawals_are_recorded(before: State, after: State, tx: Tx) -> Bool {
  after.votes.all_changes(before.votes, ((day, _, voter_id), _, _) => {
    voter_id == tx.user_id
      or after.withdrawals.get((day, voter_id)) != before.withdrawals.get((day, voter_id))
  })
    and after.withdrawals.all_changes(before.withdrawals, (_, old_times, new_times) => {
      new_times == (old_times else []) + [tx.now]
    })
}

fn is_disabled(tx: Tx, user_id: Str) -> Bool { tx.members.get(user_id)?.disabled == true }

// An edit keeps a story's votes, so this is how curators can tell what each one was for.
fn votes_record_their_words(before: State, after: State) -> Bool {
  after.votes.all_changes(before.votes, ((day, id, _), _, new_vote) => {
    vote = new_vote else return true
    vote.cast_for == after.stories.get((day, id))?.details
  })
}

fn votes_have_locked_stories(before: State, after: State) -> Bool {
  State { stories, votes, .. } = after
  votes.all_changes(before.votes, ((day, id, _), _, vote) => {
    vote is none or stories.get((day, id))?.as_first_voted is not none
  })
    and stories.all_changes(before.stories, (key, _, story) => {
      story is not none or votes.count_under(key) == 0
    })
}

// ## Published pages

fn pages_follow_votes(before: State, after: State) -> Bool {
  after.front_pages.all_changes(before.front_pages, (day, _, page) => {
    before.editions.get(day) is some(edition) and page == before.filled_page(day, edition.limits)
  })
}

spec fn new_pages_are_by_the_rule(before: State, after: State) -> Bool {
  every day: Date {
    if before.front_pages.row(day) is none and after.front_pages.row(day) is some(page) {
      before.editions.row(day) is some(edition)
        and before.is_page_of_votes(day, edition.limits, page)
    }
  }
}

fn pages_match_stages(before: State, after: State) -> Bool {
  State { editions, front_pages, .. } = after
  front_pages.all_changes(before.front_pages, (day, _, _) => editions.get(day)?.stage == :published)
    and editions.all_changes(before.editions, (day, _, edition) => {
      edition?.stage != :published or front_pages.has(day)
    })
}

// The limits go by `spelling.key`, so "Sky News" and "sky news" have one share between them.
fn is_within_limits(page: FrontPage) -> Bool {
  claim if has_fair_shares(page.stories, page.limits) { result }

  topics = page.stories.map(story => spelling.key(story.topic))
  sources = page.stories.map(story => spelling.key(story.source))
  prove every name in topics {
    topics.count(it => it == name) == page.stories.count(it => spelling.key(it.topic) == name)
  }

  prove every name in sources {
    sources.count(it => it == name) == page.stories.count(it => spelling.key(it.source) == name)
  }

  page.stories.size <= page.limits.slots
    and topics.all(topic => topics.count(it => it == topic) <= page.limits.per_topic)
    and sources.all(source => sources.count(it => it == source) <= page.limits.per_source)
}

// ## Corrections and retractions

fn notes_are_recorded(before: State, after: State, tx: Tx, is_editor: Bool) -> Bool {
  after.notes.all_changes(before.notes, (_, old_notes, new_notes) => {
    notes = new_notes else return false
    note = notes.last() else return false
    is_editor
      and notes == (old_notes else []) + [note]
      and note.at == tx.now
      and after.signatures.get(note.id) == tx.user_id
  }) and after.signatures.all_old_rows(before.signatures, _ => false)
}

fn notes_have_room(before: State, after: State) -> Bool {
  after.notes.all_changes(before.notes, ((day, position), old_notes, new_notes) => {
    page = before.front_pages.get(day) else return false
    0 <= position < page.stories.size
      and (old_notes else []).all(note => note.amendment is not :retraction)
      and ((new_notes else []).size <= records.max_corrections
        or (new_notes else []).last()?.amendment is some(:retraction))
  })
}

// A correction can change a source, so this looks at the page that visitors read. A source may stay
// over its limit if an earlier release counted its spellings apart, but it can't gain a story.
fn notes_keep_limits(before: State, after: State) -> Bool {
  after.notes.all_changes(before.notes, ((day, _), _, _) => {
    saved = after.front_pages.get(day) else return false
    (earlier, sources) = (sources_read(before, day, saved), sources_read(after, day, saved))
    sources.all(source => {
      sources.count(it => it == source)
        <= max(saved.limits.per_source, earlier.count(it => it == source))
    })
  })
}

fn sources_read(db: State, day: Date, saved: FrontPage) -> List<Text> {
  Page(db, day, saved).stories().map(story => spelling.likeness(story.source))
}
