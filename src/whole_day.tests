// Plays generated days on the real server, and on a plain model that's written from NOTES.md alone.
// They have to agree on which calls are refused, on the board after each one, and on the page.
import calls { Edit, Seen }
import server/scenarios { TestClient, anonymous, kill, move_clock, start }
import ./board { Explanation, Reason, Standing }
import ./editions { Plan }
import ./main { play }
import ./newsroom {
  board_for, correct, correct_source, curator, desk_lead, dispute, lift_dispute, publish, retract,
  start_today, story, today,
}
import ./paper { Page }
import ./people { disable, enable }
import ./records { Limits, Stage }
import ./stories { SeenStory }
import ./votes

// The ranges are small so that ties and full limits are common.
type Person = edie | ann | bo
type Name = red | green | blue
type Cap = Int where 1 <= it <= 3
type Pick = Int where 0 <= it <= 5

// A Pick chooses one of the stories that are there.
type Step =
  | enter(Person, topic: Name, source: Name, is_shouted: Bool)
  | relabel(Person, Pick, topic: Name, source: Name)
  | remove(Person, Pick)
  | vote(Person, Pick)
  | take_back(Person, Pick)
  | set_limits(Person, slots: Cap, per_topic: Cap, per_source: Cap)
  | open_voting(Person)
  | publish(Person)
  | disable(Person, other: Person)
  | enable(Person, other: Person)
  | dispute(Person, Pick)
  | lift(Person, Pick)
  | correct(Person, Pick, headline: Name)
  | credit(Person, Pick, source: Name, is_shouted: Bool)
  | retract(Person, Pick)
  | restart_earlier

type Steps = List<Step> where it.size <= 12

// ## The model

data ModelStory {
  id: Text,
  headline: Text,
  author: Person,
  topic: Name,
  source: Name,
  credit: Text,  // the source as visitors read it, or would
  voters: List<Person> = [],
  is_locked: Bool = false,
  is_disputed: Bool = false,
  corrected_to: Name? = none,
  is_retracted: Bool = false,
  remedy_count: Int = 0,
}

// The stories are in the order that they were entered.
data Model {
  limits: Limits,
  stage: Stage = :gathering,
  stories: List<ModelStory> = [],
  disabled: List<Person> = [],
  withdrawals: List<Person> = [],

  // The story's id and the reason, for each note that visitors can read, the earliest first.
  notes: List<(Text, Text)> = [],
}

fn Model.at(self, pick: Pick) -> Int { pick % @stories.size }

fn Model.may_change(self, person: Person, pick: Pick) -> Bool {
  @stage is not :published and (person is :edie or @stories[@at(pick)].author == person)
}

fn Model.is_shut_out(self, step: Step) -> Bool {
  match step {
    :enter(person, _, _, _)
      | :relabel(person, _, _, _)
      | :set_limits(person, _, _, _)
      | :remove(person, _)
      | :vote(person, _)
      | :take_back(person, _)
      | :dispute(person, _)
      | :lift(person, _)
      | :correct(person, _, _)
      | :credit(person, _, _, _)
      | :retract(person, _)
      | :disable(person, _)
      | :enable(person, _)
      | :open_voting(person)
      | :publish(person) => @disabled.has(person)
    :restart_earlier => false
  }
}

fn Model.allows(self, step: Step) -> Bool {
  if @is_shut_out(step) { return false }
  match step {
    :enter(_, _, _, _) => @stage is not :published
    :relabel(person, pick, topic, source) => {
      saved = @stories[@at(pick)]
      @may_change(person, pick)
        and (not saved.is_locked or (topic == saved.topic and source == saved.source))
    }
    :remove(person, pick) => @may_change(person, pick) and @stories[@at(pick)].voters.is_empty()
    :vote(_, _) | :take_back(_, _) => @stage is :voting
    :set_limits(person, _, _, _) | :open_voting(person) => person is :edie and @stage is :gathering
    :publish(person) => person is :edie and @stage is :voting and not @running().is_empty()
    :dispute(person, pick) | :lift(person, pick) => person is :edie
      and @stage is not :published
      and @stories[@at(pick)].is_disputed == (step is :lift(_, _))
    :correct(person, pick, headline) => @may_amend(person, pick)
      and @reasons(@stories[@at(pick)].id).size < 20
      and @readable().all(it => it.id == @stories[@at(pick)].id or it.corrected_to != headline)
    :credit(person, pick, source, _) => @may_amend(person, pick)
      and @reasons(@stories[@at(pick)].id).size < 20
      and @beside(pick).count(it => it.credit.lower_ascii() == source.name) < @limits.per_source
    :retract(person, pick) => @may_amend(person, pick)
    :disable(person, other) | :enable(person, other) => person is :edie and other is not :edie
    :restart_earlier => true
  }
}

// Returns each story's id and standing, in order of support. `favored` is given some more votes.
fn Model.standings(
  self,
  favored: Str = "",
  extra_votes: Int = 0,
) -> List<(ModelStory, List<Reason>)> {
  ranked =
    @stories.sorted_by(it => -(it.voters.size + if it.id == favored { extra_votes } else { 0 }))
  var page = List<ModelStory>(), outcomes = List<(ModelStory, List<Reason>)>()
  for next in ranked {
    var same_topic = List<Int>(), same_source = List<Int>(), taken = List<Int>()
    for i, selected in page {
      if selected.topic == next.topic { same_topic.push(i + 1) }
      if selected.source == next.source { same_source.push(i + 1) }
      taken.push(i + 1)
    }

    var reasons = List<Reason>()
    if same_topic.size == @limits.per_topic {
      reasons.push(Reason { limit: :topic, slots: same_topic })
    }

    if same_source.size == @limits.per_source {
      reasons.push(Reason { limit: :source, slots: same_source })
    }

    if taken.size == @limits.slots { reasons.push(Reason { limit: :page, slots: taken }) }
    if reasons.is_empty() { page.push(next) }
    outcomes.push((next, reasons))
  }

  outcomes
}

fn Model.page(self, favored: Str = "", extra_votes: Int = 0) -> List<Text> {
  outcomes = @standings(favored: favored, extra_votes: extra_votes)
  outcomes.filter(it => it.1.is_empty()).map(it => it.0.headline)
}

// The stories that run, or would if it were published now.
fn Model.running(self) -> List<ModelStory> {
  @standings().filter(it => it.1.is_empty() and not it.0.is_disputed).map(it => it.0)
}

fn Model.readable(self) -> List<ModelStory> { @running().filter(it => not it.is_retracted) }
fn Model.reasons(self, id: Str) -> List<Text> { @notes.filter(it => it.0 == id).map(it => it.1) }

// The other stories that visitors can read.
fn Model.beside(self, pick: Pick) -> List<ModelStory> {
  @readable().filter(it => it.id != @stories[@at(pick)].id)
}

fn spelled_among(others: [ModelStory], typed: Str) -> Text {
  others.first_where(it => it.credit.equals_no_case_ascii(typed.trim()))?.credit else typed.trim()
}

fn Model.may_amend(self, person: Person, pick: Pick) -> Bool {
  person is :edie and @stage is :published and @readable().has(@stories[@at(pick)])
}

// It's none once the story is retracted.
fn ModelStory.public_headline(self) -> Text? {
  if @is_retracted { return none }
  @corrected_to.map(it => Text(it.name)) else @headline
}

// Tries one more vote at a time.
fn Model.standing(self, shown: ModelStory, reasons: [Reason]) -> Standing {
  if @page().find(shown.headline) is some(at) { return :selected(at + 1) }
  var votes_short = 1
  while not @page(favored: shown.id, extra_votes: votes_short).has(shown.headline) {
    votes_short += 1
  }

  :skipped(Explanation { reasons, votes_short })
}

// ## Playing a step on both

fn as_typed(source: Name, is_shouted: Bool) -> Text {
  if is_shouted { " {source.name.upper_ascii()}" } else { source.name }
}

// `headline` is unique to the step, so it also serves as a reason.
fn play_step(edit model: Model, edit people: List<TestClient>, step: Step, headline: Str) {
  match step {
    :enter(author, topic, source, is_shouted) => {
      typed = as_typed(source, is_shouted)
      id = people[Int(author)].send(Server.stories.add(today, story(headline, topic.name, typed)))
      credit = spelled_among(model.stories, typed)
      model.stories.push(ModelStory { id, headline, author, topic, source, credit })
    }
    :relabel(person, pick, topic, source) => {
      others = model.stories.filter(it => it.id != model.stories[model.at(pick)].id)
      edit saved = model.stories[model.at(pick)]
      change = Edit.of(
        seen(people, saved.id).value.details,
        story(saved.headline, topic.name, source.name),
      )
      _ = people[Int(person)].send(Server.stories.update(today, saved.id, change))
      (saved.topic, saved.source) = (topic, source)
      if not saved.is_locked { saved.credit = spelled_among(others, source.name) }
    }
    :remove(person, pick) => {
      people[Int(person)].send(
        Server.stories.remove(seen(people, model.stories[model.at(pick)].id))
      )
      model.stories.remove(model.at(pick))
    }
    :vote(person, pick) => {
      edit saved = model.stories[model.at(pick)]
      people[Int(person)].send(Server.votes.cast(seen(people, saved.id)))
      if not saved.voters.has(person) { saved.voters.push(person) }
      saved.is_locked = true
    }
    :take_back(person, pick) => {
      edit saved = model.stories[model.at(pick)]
      people[Int(person)].send(Server.votes.take_back(today, saved.id))
      saved.voters.retain(it => it != person)
    }
    :set_limits(person, slots, per_topic, per_source) => {
      limits = Limits { slots, per_topic, per_source }
      _ = people[Int(person)].send(Server.editions.set_limits(today, Edit.of(model.limits, limits)))
      model.limits = limits
    }
    :open_voting(person) => {
      newsroom.open_voting(people[Int(person)])
      model.stage = :voting
    }
    :publish(person) => {
      publish(people[Int(person)])
      model.stage = :published
    }
    :disable(person, other) => {
      disable(people[Int(person)], other.name)
      model.disabled.push(other)
      if model.stage is not :published and model.stories.any(it => it.voters.has(other)) {
        model.withdrawals.push(other)
        for edit saved in model.stories { saved.voters.retain(it => it != other) }
      }
    }
    :enable(person, other) => {
      people[Int(other)] = enable(people[Int(person)], other.name)
      model.disabled.retain(it => it != other)
    }
    :dispute(person, pick) | :lift(person, pick) => {
      edit saved = model.stories[model.at(pick)]
      if step is :lift(_, _) {
        lift_dispute(people[Int(person)], saved.headline)
      } else {
        dispute(people[Int(person)], saved.headline, headline)
      }

      saved.is_disputed = not saved.is_disputed
      saved.remedy_count += 1
    }
    :correct(person, pick, new_headline) => {
      edit saved = model.stories[model.at(pick)]
      correct(people[Int(person)], saved.headline, new_headline.name, headline)
      saved.corrected_to = new_headline
      saved.remedy_count += 1
      model.notes.push((saved.id, headline))
    }
    :credit(person, pick, source, is_shouted) => {
      typed = as_typed(source, is_shouted)
      is_own = model.stories[model.at(pick)].credit.lower_ascii() == source.name
      credit = if is_own { Text(typed.trim()) } else { spelled_among(model.beside(pick), typed) }
      edit saved = model.stories[model.at(pick)]
      correct_source(people[Int(person)], saved.headline, typed, headline)
      saved.credit = credit
      saved.remedy_count += 1
      model.notes.push((saved.id, headline))
    }
    :retract(person, pick) => {
      edit saved = model.stories[model.at(pick)]
      retract(people[Int(person)], saved.headline, headline)
      saved.is_retracted = true
      saved.remedy_count += 1
      model.notes.retain(it => it.0 != saved.id)
      model.notes.push((saved.id, headline))
    }
    :restart_earlier => {
      kill()
      move_clock(-10m)
      start([])
    }
  }
}

fn seen(people: [TestClient], id: Str) -> Seen<SeenStory> { newsroom.seen_story(people[0], id) }

fn check_step(edit model: Model, edit people: List<TestClient>, step: Step, headline: Str) {
  needs_story = step is :relabel(_, _, _, _) | :remove(_, _) | :vote(_, _) | :take_back(_, _)
    or step is :dispute(_, _)
      | :lift(_, _)
      | :correct(_, _, _)
      | :credit(_, _, _, _)
      | :retract(_, _)
  if needs_story and model.stories.is_empty() { return }
  if model.allows(step) {
    play_step(edit model, edit people, step, headline)
  } else {
    var unused = copy model
    expect play_step(edit unused, edit people, step, headline) fails e
      and if model.is_shut_out(step) {
        e.kind is :signed_out
      } else {
        e.kind is :forbidden | :invalid
      }
  }

  board = board_for(people[0])
  expect board.stage == model.stage and board.limits == model.limits
  expect board.withdrawals.map(it => it.voter.lower_ascii()).sorted()
    == model.withdrawals.map(it => Text(it.name)).sorted()
  expect board.voter_count == Set.of(model.stories.flat_map(it => it.voters)).size
  expect board.stories.map(
    it => (it.id, it.voters.size, it.as_first_voted is not none, it.standing)
  )
    == model.standings().map(((it, reasons)) => {
      (it.id, it.voters.size, it.is_locked, model.standing(it, reasons))
    })

  expect board.stories.map(it => (Text(it.details.headline), it.history.remedies.size))
    == model.standings().map(((it, _)) => (it.headline, it.remedy_count))
  expect board.stories.map(it => it.details.source.lower_ascii())
    == model.standings().map(((it, _)) => Text(it.source.name))

  published = anonymous().send(Server.paper.latest())
  expect (published is not none) == (model.stage is :published)
  if published is some(issue) { check_published(model, issue.page, people[0]) }
}

fn check_published(model: Model, page: Page, editor: TestClient) {
  places: List<(Text?, List<Text>)> = page.places.map(place => match place {
    :story(details, corrections) => (some(Text(details.headline)), corrections.map(it => it.reason))
    :retracted(notice) => (none, [notice.reason])
  })

  expect places == model.running().map(it => (it.public_headline(), model.reasons(it.id)))
  expect page.stories().map(it => Text(it.source)) == model.readable().map(it => it.credit)
  expect page.withheld == model.page().size - model.running().size

  headlines = model.running().filter_map(it => it.public_headline())
  expect desk_lead(editor) == (headlines.first() else "")
  archived = copy anonymous().send(Server.paper.archive(none)).issues[0]
  expect archived.headlines == headlines
  expect archived.corrections + archived.retractions == model.notes.size
  expect anonymous().send(Server.paper.corrections(none)).notes.map(it => it.notice.reason)
    == model.notes.reversed().map(it => it.1)
}

// Steps that are all drawn at random seldom crowd a page, so each day also gets some stories and
// some votes, and goes through every stage. One voter is disabled before it's published, and
// another afterward. One story is disputed, and several are corrected or retracted.
test "a whole day goes as the plain model says" (
  caps: (Cap, Cap, Cap),
  entries: [(Person, Name, Name, Bool); 5],
  ballots: [(Person, Pick); 6],
  gathering: Steps,
  voting: Steps,
  afterward: Steps,
  last_picks: (Pick, Pick),
  disputed: Pick,
  credits: [(Pick, Name, Bool); 7],
  amendments: [(Pick, Name?); 7],
) with scenarios {
  set_time_limit(5m)
  var steps = entries.map(
    ((author, topic, source, is_shouted)) => Step.enter(author, topic, source, is_shouted)
  )
  steps += gathering + [Step.enable(:edie, :ann), Step.enable(:edie, :bo), Step.open_voting(:edie)]
  steps += ballots.map(((voter, pick)) => Step.vote(voter, pick))
  steps += voting + [Step.vote(:ann, last_picks.0), Step.vote(:bo, last_picks.1)]
  steps += [Step.disable(:edie, :ann), Step.enable(:edie, :ann)]
  steps += [Step.dispute(:edie, disputed), Step.publish(:edie)]
  for i, (pick, headline) in amendments {
    (credited, source, is_shouted) = credits[i]
    steps.push(:credit(:edie, credited, source, is_shouted))
    steps.push(match headline {
      some(name) => Step.correct(:edie, pick, name)
      none => Step.retract(:edie, pick)
    })
  }

  steps += afterward + [Step.disable(:edie, :bo)]
  play(() => {
    var model = Model { limits: Limits { slots: caps.0, per_topic: caps.1, per_source: caps.2 } }
    var people: List<TestClient> = [start_today(model.limits), curator("Ann"), curator("Bo")]
    for number, step in steps { check_step(edit model, edit people, step, "Story {number}") }
  })
}
