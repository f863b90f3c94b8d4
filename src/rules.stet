// The rules that every change has to follow, whichever mutation, job or sign-up made it. If one is
// broken, nothing is saved. Those that are followed by `proved require` are also proved of every
// mutation, including any that's added later. state.tests breaks each of them on purpose.
part of state

pub State is saved_state.Stored {
  keeps_members = true
  keeps_jobs = true
  staff_role = Role.editor.rank()  // The lowest rank for an export that takes `Staff`.

  fn rules(before: State, after: State, edit tx: Tx) {
    State { names, editions, stories, votes } = after
    is_editor = roles.is_editor(tx.role)

    only_own_name = names.all_changes(before.names, (member_id, _, _) => member_id == tx.user_id)
    tx.guard_rule("only an editor can set someone else's name", only_own_name or is_editor)

    only_editors = editions.all_changes(before.editions, (_, _, _) => is_editor)
    kept_editors = tx.keeps_rule("only an editor can change an edition", only_editors)
    proved require kept_editors

    in_order = editions.all_changes(before.editions, (_, old_edition, new_edition) => {
      may_follow(old_edition?.stage, new_edition?.stage)
    })

    kept_order = tx.keeps_rule("an edition goes through its stages in order", in_order)
    proved require kept_order

    limits_are_locked = editions.all_changes(before.editions, (_, old_edition, new_edition) => {
      previous = old_edition else return true
      previous.stage is :gathering or new_edition?.limits == previous.limits
    })

    kept_limits = tx.keeps_rule("the limits lock when voting opens", limits_are_locked)
    proved require kept_limits

    is_unpublished = stories.all_changes(before.stories, ((day, _), _, _) => {
      before.editions.get(day)?.stage is some(:gathering | :voting)
    })

    kept_unpublished =
      tx.keeps_rule("stories change only in an unpublished edition", is_unpublished)
    proved require kept_unpublished

    only_authors = stories.all_changes(before.stories, (_, old_story, new_story) => {
      previous = old_story else return new_story?.author_id == tx.user_id
      may_change = previous.author_id == tx.user_id or is_editor
      current = new_story else return may_change
      current.author_id == previous.author_id
        and (may_change or current.details == previous.details)
    })

    kept_authors = tx.keeps_rule("a story is its author's, or an editor's, to change", only_authors)
    proved require kept_authors

    labels_are_locked = stories.all_changes(before.stories, (_, old_story, new_story) => {
      (some(previous), some(current)) = (old_story, new_story) else return true
      previous.as_first_voted is none
        or (current.as_first_voted == previous.as_first_voted
          and current.details.topic == previous.details.topic
          and current.details.source == previous.details.source)
    })

    kept_labels = tx.keeps_rule("a topic and a source lock at the first vote", labels_are_locked)
    proved require kept_labels

    only_own_votes = votes.all_changes(before.votes, ((day, _, voter_id), _, _) => {
      voter_id == tx.user_id and before.editions.get(day)?.stage == :voting
    })

    kept_votes =
      tx.keeps_rule("only its voter changes a vote, while voting is open", only_own_votes)
    proved require kept_votes
  }

  // These are about how the rows agree, so a new release also tests them on the rows it finds.
  fn invariants(before: State, after: State, edit checks: saved_state.Checks) {
    State { editions, stories, votes, .. } = after

    has_edition = stories.all_changes(before.stories, ((day, _), _, story) => {
      story is none or editions.has(day)
    })
      and editions.all_changes(before.editions, (day, _, edition) => {
        edition is not none or stories.count_under(day) == 0
      })

    kept_editions = checks.keeps_rule("every story is in an edition", has_edition)
    proved require kept_editions

    has_locked_story = votes.all_changes(before.votes, ((day, id, _), _, vote) => {
      vote is none or stories.get((day, id))?.as_first_voted is not none
    })
      and stories.all_changes(before.stories, (key, _, story) => {
        story is not none or votes.count_under(key) == 0
      })

    kept_stories = checks.keeps_rule("every vote is for a story, and locks it", has_locked_story)
    proved require kept_stories
  }
}

// A stage is none before an edition is started, and after it's deleted.
fn may_follow(old_stage: Stage?, new_stage: Stage?) -> Bool {
  match (old_stage, new_stage) {
    (none, some(:gathering)) | (some(:gathering), none) => true
    (some(:gathering), some(:voting)) | (some(:voting), some(:published)) => true
    else => old_stage == new_stage
  }
}
