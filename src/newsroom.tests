// What the scenes share. A scene starts on Monday, March 1, 2027.
import calls { Edit, Seen }
import time { Date }
import server/scenarios { TestClient, anonymous }
import ../share/story_text { Details, Headline, Label, Words }
import ./board { Board, BoardStory }
import ./editions { Plan }
import ./history
import ./paper { Page }
import ./people { invited }
import ./publishing
import ./records { Grounds, Limits }
import ./remedies { Version }
import ./stories { SeenStory }
import ./votes

pub fn march(day: Int) -> Date { Date.of(2027, 3, day) else panic("March has no such day") }

pub const today = march(1)
pub const usual_limits = Limits { slots: 4, per_topic: 2, per_source: 2 }

pub fn curator(name: Str) -> TestClient { invited(name).0 }
pub fn second_editor() -> TestClient { invited("Ed", :editor).0 }

// Returns the editor who started today's edition.
pub fn start_today(limits: Limits = usual_limits) -> TestClient {
  editor = invited("Edie", :editor).0
  editor.send(Server.editions.start(today, limits))
  editor
}

pub fn board_for(person: TestClient) -> Board { person.send(Server.board.show(today)) }

pub fn open_voting(editor: TestClient, day: Date = today) {
  plan = Plan { day, limits: editor.send(Server.board.show(day)).limits }
  editor.send(Server.editions.open_voting(Seen.of(plan)))
}

// The address of today's edition in the newsroom.
pub const todays_board = "/desk/2027-03-01"

pub fn story(headline: Str, topic: Str, source: Str) -> Details {
  Details { headline, topic, source }
}

// Adds a story to today's edition, and returns its id.
pub fn enter(author: TestClient, headline: Str, topic: Str, source: Str) -> Text {
  author.send(Server.stories.add(today, story(headline, topic, source)))
}

pub fn seen_story(person: TestClient, id: Str) -> Seen<SeenStory> {
  board = board_for(person)
  shown = board.stories.first_where(it => it.id == id) else panic("that story isn't shown")
  Seen.of(SeenStory { day: today, id, details: shown.details })
}

pub fn reword(person: TestClient, id: Str, change: fn(edit Details)) {
  saved = seen_story(person, id).value.details
  var typed = copy saved
  change(edit typed)
  _ = person.send(Server.stories.update(today, id, Edit.of(saved, typed)))
}

pub fn vote(voter: TestClient, id: Str) { voter.send(Server.votes.cast(seen_story(voter, id))) }

pub fn on_board(person: TestClient, headline: Str, day: Date = today) -> BoardStory {
  board = person.send(Server.board.show(day))
  board.stories.first_where(it => it.details.headline == headline) else panic("no such story")
}

pub fn story_id(person: TestClient, headline: Str) -> Text { on_board(person, headline).id }

pub fn publish(editor: TestClient, day: Date = today) {
  editor.send(Server.publishing.publish(Seen.of(editor.send(Server.publishing.preview(day)))))
}

// ## What visitors read

pub fn todays_page() -> Page { anonymous().send(Server.paper.on_day(today)).page }

pub fn published_headlines() -> List<Text> {
  todays_page().stories().map(story => Text(story.headline))
}

// Returns those of the words that are in any reply to a visitor.
pub fn sent_to_visitors(words: [Str]) -> List<Text> {
  replies = [
    anonymous().post_call(Server.paper.latest()),
    anonymous().post_call(Server.paper.on_day(today)),
    anonymous().post_call(Server.paper.archive(none)),
    anonymous().post_call(Server.paper.corrections(none)),
  ]

  expect replies.all(reply => reply.status() == 200)
  words.filter(word => replies.any(reply => reply.contains(word))).map(word => Text(word))
}

// ## Ready-made days

// Its headline is "News of March 2", if that's the day, and voting is open.
pub fn prepare_one_story(editor: TestClient, day: Date) {
  editor.send(Server.editions.start(day, usual_limits))
  details = Details {
    ..story("News of March {day.day}", "World", "Wire"),
    link: "https://example.com/{day.day}",
  }

  _ = editor.send(Server.stories.add(day, details))
  open_voting(editor, day: day)
}

pub fn publish_one_story(editor: TestClient, day: Date) {
  prepare_one_story(editor, day)
  publish(editor, day: day)
}

// Edie is an editor, and the others are curators.
pub data Team { edie: TestClient, ann: TestClient, bo: TestClient, cy: TestClient }

// Eight stories, in the order that they're entered, with how many of the four people vote for each.
// With the usual limits the page is Budget, Mayor, Comet and Museum, and each kind of limit keeps
// another story off.
const busy_stories: [(Str, Str, Str, Int)] = [
  ("Ferry fares rise", "Local", "Herald", 0),
  ("Museum reopens", "Culture", "Herald", 1),
  ("Poll tightens", "Politics", "Wire", 1),
  ("Mayor resigns", "Politics", "Post", 3),
  ("Comet sighted", "Science", "Wire", 2),
  ("Recount ordered", "Politics", "Herald", 3),
  ("Budget passes", "Politics", "Wire", 4),
  ("Cup final tonight", "Sport", "Wire", 2),
]

// Ann enters the stories, and the voters are Ann, Bo, Cy and then Edie.
pub fn busy_day() -> Team {
  edie = start_today()
  (ann, bo, cy) = (curator("Ann"), curator("Bo"), curator("Cy"))
  open_voting(edie)
  voters = [copy ann, copy bo, copy cy, copy edie]
  for (headline, topic, source, votes) in busy_stories {
    id = enter(ann, headline, topic, source)
    for voter in voters[..votes] { vote(voter, id) }
  }

  Team { edie, ann, bo, cy }
}

// Voting is open, and the page is "Mayor arrested", "Rates rise" and "Cup final".
pub fn mayor_day() -> Team {
  edie = start_today(Limits { slots: 3, per_topic: 1, per_source: 2 })
  (ann, bo, cy) = (curator("Ann"), curator("Bo"), curator("Cy"))
  open_voting(edie)
  mayor = enter(ann, "Mayor arrested", "Politics", "Blog")
  budget = enter(ann, "Budget passes", "Politics", "Wire")
  rates = enter(ann, "Rates rise", "Economy", "Wire")
  cup = enter(ann, "Cup final", "Sport", "Post")
  _ = enter(ann, "Comet sighted", "Science", "Post")
  for id in [copy mayor, copy budget, copy rates] { vote(ann, id) }
  for id in [copy mayor, budget, cup] { vote(bo, id) }
  for id in [mayor, rates] { vote(cy, id) }
  Team { edie, ann, bo, cy }
}

pub fn published_mayor_day() -> Team {
  team = mayor_day()
  publish(team.edie)
  team
}

// ## Remedies
// These find a story by the headline that the board has for it.

pub fn version_of(person: TestClient, headline: Str, day: Date = today) -> Seen<Version> {
  BoardStory { id, details, history, .. } = on_board(person, headline, day: day)
  Seen.of(Version { day, id, details, remedy_count: history.remedies.size })
}

pub fn dispute(editor: TestClient, headline: Str, reason: Grounds, day: Date = today) {
  editor.send(Server.remedies.dispute(version_of(editor, headline, day: day), reason))
}

pub fn lift_dispute(editor: TestClient, headline: Str, day: Date = today) {
  editor.send(Server.remedies.lift_dispute(version_of(editor, headline, day: day)))
}

fn latest_words(person: TestClient, headline: Str, day: Date = today) -> Words {
  shown = on_board(person, headline, day: day)
  shown.history.corrected_words else shown.details.words()
}

// Changes only the headline.
pub fn correct(
  editor: TestClient,
  headline: Str,
  to: Headline,
  reason: Grounds,
  day: Date = today,
) {
  seen = version_of(editor, headline, day: day)
  words = Words { ..latest_words(editor, headline, day: day), headline: to }
  editor.send(Server.remedies.correct(seen, words, reason))
}

// Changes only the source.
pub fn correct_source(editor: TestClient, headline: Str, to: Label?, reason: Grounds) {
  words = Words { ..latest_words(editor, headline), source: to }
  editor.send(Server.remedies.correct(version_of(editor, headline), words, reason))
}

pub fn retract(editor: TestClient, headline: Str, reason: Grounds, day: Date = today) {
  editor.send(Server.remedies.retract(version_of(editor, headline, day: day), reason))
}

pub fn desk_lead(person: TestClient) -> Text { copy person.send(Server.editions.list())[0].lead }

// Each remedy that the board shows, with its editor's name.
pub fn remedies_of(person: TestClient, headline: Str) -> List<(Text, history.Action)> {
  on_board(person, headline).history.remedies.map(it => (it.editor, it.action))
}
