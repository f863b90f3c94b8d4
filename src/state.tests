// These tests break each rule on purpose. The mutations never do, so nothing else would notice if a
// rule were weakened or removed.
import ../share/story_text { Label, Words }
import ./newsroom { march, story, today, usual_limits }
import ./records { DisputeStep, Stage }

const rates = Story {
  details: story("Rates rise", "Economy", "Post"),
  author_id: "ann",
  entered_at: Moment.epoch(),
}

const rates_page = FrontPage { stories: [rates.details], limits: usual_limits }

pub fn empty() -> State { State {} }

// Today's edition at a given stage, with one story, which is Ann's.
fn newsroom_at(stage: Stage) -> State {
  var sample = State {}
  sample.editions.put(today, Edition { limits: usual_limits, stage })
  sample.stories.put((today, "rates"), rates)
  if stage is :published { sample.front_pages.put(today, rates_page) }
  sample
}

// Returns the name of the rule that this edit breaks, or "". Edie is an editor, and anyone else is
// a curator.
fn broken_rule(before: State, user_id: Str, make_edit: fn(edit State)) -> Text {
  broken_rule_in(tx_of(user_id), before, make_edit)
}

fn tx_of(user_id: Str) -> Tx {
  role = if user_id == "edie" { Role.editor } else { Role.curator }
  saved_state.fake_tx(user_id, Moment.epoch(), role.rank())
}

fn broken_rule_in(take change: Tx, before: State, make_edit: fn(edit State)) -> Text {
  var after = copy before, tx = change
  make_edit(edit after)
  saved_state.run_rules(before, after, edit tx)
  if tx.broken_rule is some(rule) { "{rule.text()}" } else { "" }
}

test "only an editor can set someone else's name" {
  expect broken_rule(State {}, each("ann", "edie"), db => db.names.put("ann", "Ann")) == ""
  expect broken_rule(State {}, "bo", db => db.names.put("ann", "Ann"))
    == "only an editor can set someone else's name"
}

test "nobody takes a name that someone else has" {
  var before = State {}
  before.names.put("edie", "Edie")
  before.names.put("bo", "Bo")
  rule = "nobody takes a name that someone else has"
  expect broken_rule(before, "edie", db => db.names.put(each("bo", "di"), each("Edie", " EDIE")))
    == rule
  expect broken_rule(before, "bo", db => db.names.put("bo", each("BO", "Bo Lind"))) == ""
  expect broken_rule(before, "edie", db => {
    for id in ["bo", "di"] { db.names.put(id, "Di") }
  }) == rule

  before.names.put("bo", "Edie")
  expect broken_rule(before, "bo", db => db.names.put("bo", "EDIE")) == ""
}

// Returns a change by an editor, and the id of an account that's added in it with no password.
fn with_invitee() -> (Tx, Text) {
  var tx = tx_of("edie")
  id = copy members.add_account(edit tx, "zed@example.com", members.no_password(), database).id
  (tx, id)
}

test "an invitation's sender is recorded, for as long as it's waiting" {
  rule = "an invitation's sender is recorded, for as long as it's waiting"
  forged = each(Sender { id: "al", rank: 1 }, Sender { id: "edie", rank: 0 })
  expect broken_rule(State {}, "edie", db => db.invitations.put("di", forged)) == rule

  (tx, zed) = with_invitee()
  id = if each(true, false) { copy zed } else { "withdrawn" }
  var before = State {}
  before.invitations.put(id, Sender { id: "al", rank: 1 })
  expect broken_rule_in(tx, before, db => db.remove_invitation(id))
    == if id == zed { rule } else { "" }
}

test "no invitation waits once its sender is disabled or demoted" {
  (role, is_disabled) = (each(Role.curator, Role.editor, Role.admin), each(true, false))
  var (tx, id) = with_invitee()
  members.set_role(edit tx, id, role.rank(), members.allowed_by_app(), database)
  if is_disabled {
    members.disable(edit tx, id, members.allowed_by_app(), database)
  }

  var before = State {}
  before.invitations.put("di", Sender { id, rank: Role.editor.rank() })
  rule = "no invitation waits once its sender is disabled or demoted"
  expect broken_rule_in(tx, before, _ => {})
    == if is_disabled or role is :curator { rule } else { "" }
}

test "only an editor can change an edition" {
  (before, edition) = (newsroom_at(:gathering), Edition { limits: usual_limits })
  rule = "only an editor can change an edition"
  expect broken_rule(before, "edie", db => db.editions.put(march(2), edition)) == ""
  expect broken_rule(before, "ann", db => db.editions.put(march(2), edition)) == rule
  expect broken_rule(before, "ann", db => delete_today(edit db)) == rule
}

fn delete_today(edit db: State) {
  db.stories.remove((today, "rates"))
  db.editions.remove(today)
}

fn set_stage(edit db: State, stage: Stage) {
  _ = db.editions.update(today, edition => { edition.stage = stage })
}

test "an edition goes through its stages in order" {
  rule = "an edition goes through its stages in order"
  (gathering, voting) = (newsroom_at(:gathering), newsroom_at(:voting))
  expect broken_rule(gathering, "edie", db => set_stage(edit db, :voting)) == ""
  expect broken_rule(gathering, "edie", db => delete_today(edit db)) == ""
  expect broken_rule(gathering, "edie", db => set_stage(edit db, :published)) == rule
  expect broken_rule(voting, "edie", db => set_stage(edit db, :gathering)) == rule
  expect broken_rule(voting, "edie", db => delete_today(edit db)) == rule
  expect broken_rule(newsroom_at(:published), "edie", db => set_stage(edit db, :voting)) == rule
}

fn raise_topic_limit(edit db: State) {
  _ = db.editions.update(today, edition => { edition.limits.per_topic = 3 })
}

test "the limits lock when voting opens" {
  expect broken_rule(newsroom_at(:gathering), "edie", db => raise_topic_limit(edit db)) == ""
  expect broken_rule(newsroom_at(:voting), "edie", db => raise_topic_limit(edit db))
    == "the limits lock when voting opens"
}

fn edit_rates(edit db: State, change: fn(edit Story)) {
  _ = db.stories.update((today, "rates"), saved => change(edit saved))
}

fn reword_rates(edit db: State) {
  edit_rates(edit db, saved => { saved.details.headline = "Rates soar" })
}

test "stories change only in an unpublished edition" {
  (published, rule) = (newsroom_at(:published), "stories change only in an unpublished edition")
  expect broken_rule(newsroom_at(:voting), "ann", db => reword_rates(edit db)) == ""
  expect broken_rule(published, "ann", db => reword_rates(edit db)) == rule
  expect broken_rule(published, "ann", db => db.stories.put((today, "more"), rates)) == rule
  expect broken_rule(published, "edie", db => db.stories.remove((today, "rates"))) == rule
}

test "a story is its author's, or an editor's, to change" {
  (before, rule) = (newsroom_at(:gathering), "a story is its author's, or an editor's, to change")
  expect broken_rule(before, each("ann", "edie"), db => reword_rates(edit db)) == ""
  expect broken_rule(before, "bo", db => reword_rates(edit db)) == rule
  expect broken_rule(before, "bo", db => db.stories.remove((today, "rates"))) == rule
  expect broken_rule(before, "bo", db => db.stories.put((today, "more"), rates)) == rule
  expect broken_rule(before, "edie", db => edit_rates(edit db, saved => { saved.author_id = "bo" }))
    == rule
  expect broken_rule(before, each("ann", "bo"), db => {
    edit_rates(edit db, saved => { saved.entered_at += 1h })
  }) == rule
}

const edies_dispute = DisputeStep {
  action: :raise("Untrue"),
  editor_id: "edie",
  at: Moment.epoch(),
}

fn set_disputes(edit db: State, steps: List<DisputeStep>) {
  edit_rates(edit db, saved => { saved.disputes = steps })
}

test "only an editor disputes a story, and on the record" {
  var before = newsroom_at(:voting)
  rule = "only an editor disputes a story, and on the record"
  by_ann = DisputeStep { ..edies_dispute, editor_id: "ann" }
  backdated = DisputeStep { ..edies_dispute, at: Moment.epoch() - 1h }
  expect broken_rule(before, "edie", db => set_disputes(edit db, [edies_dispute])) == ""
  expect broken_rule(before, each("ann", "edie"), db => set_disputes(edit db, [by_ann])) == rule
  expect broken_rule(before, "edie", db => set_disputes(edit db, [backdated])) == rule

  set_disputes(edit before, [edies_dispute])
  lifting = DisputeStep { ..edies_dispute, action: :lift }
  expect broken_rule(before, "edie", db => set_disputes(edit db, [edies_dispute, lifting])) == ""
  expect broken_rule(before, "edie", db => set_disputes(edit db, [lifting])) == rule
  expect broken_rule(before, "edie", db => set_disputes(edit db, [])) == rule
}

test "a new story goes after those already entered" {
  var before = newsroom_at(:gathering)
  before.editions.put(march(2), Edition { limits: usual_limits })
  before.stories.put((march(2), "ferry"), rates)
  expect broken_rule(before, "ann", db => db.stories.put((today, "zoo"), rates)) == ""
  expect broken_rule(before, "ann", db => db.stories.put((march(2), "mayor"), rates)) == ""
  expect broken_rule(before, "ann", db => db.stories.put((today, "mayor"), rates))
    == "a new story goes after those already entered"
}

test "every story is in an edition" {
  expect broken_rule(newsroom_at(:gathering), "edie", db => db.editions.remove(today))
    == "every story is in an edition"
}

fn voted_for_by_bo(stage: Stage) -> State {
  var sample = newsroom_at(stage)
  edit_rates(edit sample, saved => { saved.as_first_voted = saved.details })
  force_vote(edit sample, "bo")
  sample
}

fn force_vote(edit db: State, voter_id: Str) {
  db.votes.put((today, "rates", voter_id), Vote { cast_for: rates.details })
}

test "a topic and a source lock at the first vote" {
  (before, rule) = (voted_for_by_bo(:voting), "a topic and a source lock at the first vote")
  user_id = each("ann", "edie")
  expect broken_rule(before, user_id, db => reword_rates(edit db)) == ""
  expect broken_rule(before, user_id, db => edit_rates(edit db, it => { it.details.topic = "Art" }))
    == rule
  expect broken_rule(before, user_id, db => edit_rates(edit db, it => { it.details.source = "AP" }))
    == rule
  expect broken_rule(before, user_id, db => edit_rates(edit db, it => { it.as_first_voted = none }))
    == rule
}

fn first_vote(edit db: State, voter_id: Str, recorded: Details) {
  edit_rates(edit db, saved => { saved.as_first_voted = recorded })
  force_vote(edit db, voter_id)
}

test "the change that casts the first vote can't also change the topic or the source" {
  (before, user_id) = (newsroom_at(:voting), each("ann", "edie"))
  relabeled = each(story("Rates rise", "Art", "Post"), story("Rates rise", "Economy", "AP"))
  recorded = each(rates.details, relabeled)
  expect broken_rule(before, user_id, db => {
    first_vote(edit db, user_id, recorded)
    edit_rates(edit db, saved => { saved.details = relabeled })
  }) == "a topic and a source lock at the first vote"
}

test "only a vote locks a story, and records what it said" {
  (before, rule) = (newsroom_at(:voting), "only a vote locks a story, and records what it said")
  user_id = each("ann", "bo", "edie")
  expect broken_rule(before, user_id, db => first_vote(edit db, user_id, rates.details)) == ""

  never_said = story("Rates fall", "Economy", "Post")
  expect broken_rule(before, user_id, db => first_vote(edit db, user_id, never_said)) == rule

  locked = Story { ..rates, as_first_voted: rates.details }
  expect broken_rule(before, user_id, db => db.stories.put((today, "rates"), locked)) == rule
  born_locked = Story { ..locked, author_id: user_id }
  expect broken_rule(before, user_id, db => db.stories.put((today, "zoo"), born_locked)) == rule
}

const own_votes_rule = "only its voter changes a vote, unless they're disabled"

test "only its voter changes a vote, while voting is open" {
  (before, rule) = (voted_for_by_bo(:voting), own_votes_rule)
  expect broken_rule(before, "cy", db => force_vote(edit db, "cy")) == ""
  expect broken_rule(before, "edie", db => force_vote(edit db, "cy")) == rule
  expect broken_rule(before, "edie", db => db.votes.remove((today, "rates", "bo"))) == rule
  closed = voted_for_by_bo(each(:gathering, :published))
  expect broken_rule(closed, "cy", db => force_vote(edit db, "cy")) == rule
  expect broken_rule(closed, "bo", db => db.votes.remove((today, "rates", "bo"))) == rule
}

// Returns a change by `user_id`, and the id of an account that's disabled in it.
fn with_disabled_account(user_id: Str) -> (Tx, Text) {
  var tx = tx_of(user_id)
  id = copy members.add_account(edit tx, "mal@example.com", members.no_password(), database).id
  members.disable(edit tx, id, members.allowed_by_app(), database)
  (tx, id)
}

fn force_withdrawal(edit db: State, voter_id: Str) {
  db.votes.remove((today, "rates", voter_id))
  db.withdrawals.put((today, voter_id), [Moment.epoch()])
}

test "only an editor withdraws a vote, if its voter is disabled and it hasn't been published" {
  (user_id, stage) = (each("edie", "ann"), each(Stage.voting, Stage.published))
  (tx, mal) = with_disabled_account(user_id)
  voter_id = if each(true, false) { copy mal } else { "bo" }
  var before = voted_for_by_bo(stage)
  force_vote(edit before, mal)
  expect broken_rule_in(tx, before, db => force_withdrawal(edit db, voter_id))
    == if user_id == "edie" and voter_id == mal and stage is :voting { "" } else { own_votes_rule }
}

test "nobody casts a vote for someone who is disabled" {
  (tx, mal) = with_disabled_account("edie")
  expect broken_rule_in(tx, voted_for_by_bo(:voting), db => force_vote(edit db, mal))
    == own_votes_rule
}

test "a withdrawal of votes is recorded, even if there was one before" {
  (tx, mal) = with_disabled_account("edie")
  var before = voted_for_by_bo(:voting)
  force_vote(edit before, mal)
  if each(true, false) { before.withdrawals.put((today, mal), [Moment.epoch()]) }
  expect broken_rule_in(tx, before, db => db.votes.remove((today, "rates", mal)))
    == "a withdrawal of votes is recorded, for good"
}

test "a withdrawal's record isn't removed or replaced" {
  var before = newsroom_at(:voting)
  before.withdrawals.put((today, "mal"), [Moment.epoch() - 1h])
  rule = "a withdrawal of votes is recorded, for good"
  expect broken_rule(before, "edie", db => db.withdrawals.remove((today, "mal"))) == rule
  expect broken_rule(before, "edie", db => force_withdrawal(edit db, "mal")) == rule
}

test "a vote records the words that it was cast for" {
  vote = Vote { cast_for: each(none, some(story("Rates fall", "Economy", "Post"))) }
  before = voted_for_by_bo(:voting)
  expect broken_rule(before, "bo", db => db.votes.put((today, "rates", "bo"), vote))
    == "a vote records the words that it was cast for"
}

test "every vote is for a story, and locks it" {
  rule = "every vote is for a story, and locks it"
  expect broken_rule(newsroom_at(:voting), "cy", db => force_vote(edit db, "cy")) == rule
  expect broken_rule(voted_for_by_bo(:voting), "edie", db => db.stories.remove((today, "rates")))
    == rule
}

fn force_publish(edit db: State, page: FrontPage) {
  set_stage(edit db, :published)
  db.front_pages.put(today, page)
}

const empty_page = FrontPage { stories: [], limits: usual_limits }

test "a published page never changes" {
  (before, rule) = (newsroom_at(:published), "a published page never changes")
  expect broken_rule(before, "edie", db => db.front_pages.put(today, empty_page)) == rule
  expect broken_rule(before, "edie", db => db.front_pages.remove(today)) == rule
}

test "what's published is the page that the votes gave" {
  before = newsroom_at(:voting)
  expect broken_rule(before, "edie", db => force_publish(edit db, rates_page)) == ""
  expect broken_rule(before, "edie", db => force_publish(edit db, empty_page))
    == "what's published is the page that the votes gave"
}

test "a story is withheld exactly if it's disputed" {
  var before = newsroom_at(:voting)
  withheld = FrontPage { ..empty_page, withheld: 1 }
  rule = "what's published is the page that the votes gave"
  expect broken_rule(before, "edie", db => force_publish(edit db, withheld)) == rule
  set_disputes(edit before, [edies_dispute])
  expect broken_rule(before, "edie", db => force_publish(edit db, withheld)) == ""
  expect broken_rule(before, "edie", db => force_publish(edit db, each(rates_page, empty_page)))
    == rule
}

test "just the published editions can be read" {
  (before, rule) = (newsroom_at(:voting), "just the published editions can be read")
  expect broken_rule(before, "edie", db => db.front_pages.put(today, rates_page)) == rule
  expect broken_rule(before, "edie", db => set_stage(edit db, :published)) == rule
}

test "a published page is within its limits" {
  stories: List<Details> = [rates.details, story("Rents fall", "Economy", "Post")]
  roomy = Limits { slots: 2, per_topic: 2, per_source: 2 }
  expect is_within_limits(FrontPage { stories, limits: roomy })
  tight = each(
    Limits { ..roomy, slots: 1 },
    Limits { ..roomy, per_topic: 1 },
    Limits { ..roomy, per_source: 1 },
  )
  expect not is_within_limits(FrontPage { stories, limits: tight })
}

test "two spellings of a topic or a source have one share of a published page" {
  limits = Limits { slots: 2, per_topic: 1, per_source: 1 }
  lead = story("Rates rise", "Economy", "Sky News")
  other = story("Rents fall", "Housing", "Post")
  expect is_within_limits(FrontPage { stories: [lead, other], limits })
  respelled = each(Details { ..other, topic: "ECONOMY " }, Details { ..other, source: "sky news" })
  expect not is_within_limits(FrontPage { stories: [lead, respelled], limits })
}

// The mutations give a label the spelling that the edition has, but the limits don't rely on that.
test "two spellings that were saved still have one share when the page is filled" {
  var db = newsroom_at(:voting)
  db.stories.put((today, "rents"), Story {
    ..rates,
    details: story("Rents fall", "Housing", "POST"),
  })

  db.stories.put((today, "wages"), Story { ..rates, details: story("Pay stalls", "economy", "AP") })
  expect db.filled_page(today, Limits { slots: 3, per_topic: 1, per_source: 1 }).stories
    == [rates.details]
}

const correction = Note {
  id: "second",
  amendment: :correction(rates.details.words()),
  reason: "A slip",
  at: Moment.epoch(),
}

const earlier_correction = Note { ..correction, id: "first" }

fn published_with(notes: List<Note>) -> State {
  var sample = newsroom_at(:published)
  sample.notes.put((today, 0), notes)
  for note in notes { sample.signatures.put(note.id, "ed") }
  sample
}

test "only an editor adds a note, dated, signed and for good" {
  before = published_with([earlier_correction])
  rule = "only an editor adds a note, dated, signed and for good"
  (edie, ann) = (tx_of("edie"), tx_of("ann"))
  expect broken_rule(before, "edie", db => db.add_note(edie, today, 0, correction)) == ""
  expect broken_rule(before, each("ann", "edie"), db => db.add_note(ann, today, 0, correction))
    == rule
  backdated = Note { ..correction, at: Moment.epoch() - 1h }
  expect broken_rule(before, "edie", db => db.add_note(edie, today, 0, backdated)) == rule
  expect broken_rule(before, "edie", db => db.notes.remove((today, 0))) == rule
  expect broken_rule(before, "edie", db => db.signatures.put("first", "edie")) == rule
  expect broken_rule(before, "edie", db => {
    db.notes.remove((today, 0))
    db.add_note(edie, today, 0, correction)
  }) == rule
}

fn rule_against_note(before: State, position: Int, note: Note) -> Text {
  broken_rule(before, "edie", db => db.add_note(tx_of("edie"), today, position, note))
}

test "a note is on a story that ran, and can still take it" {
  rule = "a note is on a story that ran, and can still take it"
  expect rule_against_note(newsroom_at(:voting), 0, correction) == rule
  expect rule_against_note(newsroom_at(:published), each(-1, 1), correction) == rule
  expect rule_against_note(published_with(List.filled(19, earlier_correction)), 0, correction) == ""
  full = published_with(List.filled(20, earlier_correction))
  expect rule_against_note(full, 0, correction) == rule

  retraction = Note { ..correction, amendment: :retraction }
  expect rule_against_note(full, 0, retraction) == ""
  retracted = published_with([Note { ..retraction, id: "first" }])
  expect rule_against_note(retracted, 0, each(correction, retraction)) == rule
}

fn crediting(source: Label) -> Note {
  Note { ..correction, amendment: :correction(Words { ..rates.details.words(), source }) }
}

test "a note takes no source over its limit" {
  rule = "a note takes no source over its limit"
  var before = newsroom_at(:published)
  before.front_pages.put(today, FrontPage {
    stories: [rates.details, story("Rents fall", "Housing", "Wire")],
    limits: Limits { ..usual_limits, per_source: 1 },
  })

  expect rule_against_note(before, 0, crediting("Herald")) == ""
  expect rule_against_note(before, 0, crediting(each("WIRE", "Wire\u{fffc}"))) == rule
  before.notes.put((today, 1), [Note { ..crediting("Herald"), id: "first" }])
  expect rule_against_note(before, 0, crediting("Herald")) == rule
  expect rule_against_note(before, 0, crediting("Wire")) == ""
  before.notes.put((today, 1), [Note { ..earlier_correction, amendment: :retraction }])
  expect rule_against_note(before, 0, crediting("Wire")) == ""
}

test "a source that an earlier release let over its limit keeps its stories, and gains none" {
  var before = newsroom_at(:published)
  before.front_pages.put(today, FrontPage {
    stories: [rates.details, story("A", "World", "Wire"), story("B", "Sport", "Wire\u{fffc}")],
    limits: Limits { ..usual_limits, per_source: 1 },
  })

  expect rule_against_note(before, 2, crediting("Wire")) == ""
  expect rule_against_note(before, 0, crediting("Wire")) == "a note takes no source over its limit"
}
