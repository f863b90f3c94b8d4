// What the server saves. Rows are held in memory, and each change is synced to a log on disk before
// the reply is sent. access.stet says who may see and do what, and rules.stet has the rules that
// every change has to follow.
part access
part rules
part tally
part withdrawal

import calls
import time { Date }
import server/backend { Staff, User }
import server/members
import server/saved_state { Tx }
import server/store
import ../share/story_text { Details }
import ./lineup { Candidate }
import ./paper { Page }
import ./spelling
import ./records { Edition, FrontPage, Limits, Note, Sender, Story, UserName, Vote }
import ./roles { Role }

// The newsroom's tables are private to this module, so a query can only get at them through
// access.stet.
pub type State {
  pub names: store.Table<Text, UserName> = store.Table(),  // by user id
  pub front_pages: store.Table<Date, FrontPage> = store.Table(),
  editions: store.Table<Date, Edition> = store.Table(),
  stories: store.Table<(Date, Text), Story> = store.Table(),     // by day and id
  votes: store.Table<(Date, Text, Text), Vote> = store.Table(),  // by day, story and voter

  // By day and voter, each time that disabling them took votes out of that edition.
  withdrawals: store.Table<(Date, Text), List<Moment>> = store.Table(),

  // By day and position in its front page's stories, the earliest first. Visitors' queries read
  // these, so who wrote each one is kept apart.
  pub notes: store.Table<(Date, Int), List<Note>, store.InMemory, NoteIndexes> = store.Table(),
  signatures: store.Table<Text, Text> = store.Table(),  // the editor's id, by the note's

  // By the id of someone who hasn't accepted yet. An earlier release's invitations aren't here.
  invitations: store.Table<Text, Sender> = store.Table(),
}

pub State is store.Tables

// The ids of the notes that visitors can read, which puts those in the order they were written.
pub data NoteIndexes { readable: store.Index<Text> }

pub NoteIndexes is store.Indexes<(Date, Int), List<Note>> {
  fn add_keys(edit self, _key: (Date, Int), notes: List<Note>) {
    if records.retraction_among(notes) is some(retraction) { return @readable.add(retraction.id) }
    for note in notes { @readable.add(note.id) }
  }
}

pub const database = saved_state.Database<State>.new()

// Users sign in with an email address that they've shown is theirs. Their session is in a cookie.
pub const store_options: saved_state.Options = saved_state.Options {
  members: members.Options {
    token_transport: :cookie,
    names: :confirmed_emails,
    top_role: Role.admin.rank(),  // so that an admin who leaves can be removed by another
  },
}

// These read only the public tables, so they need no user.

// It's none unless the story ran. A published page has no ids, but it has the words that its
// stories still have, and no two stories in an edition have the same headline.
pub fn State.position_of(self, day: Date, story: Story) -> Int? {
  try @front_pages.read(day, page => page.stories.find(story.details))
}

pub fn State.notes_on(self, day: Date, position: Int) -> List<Note> {
  @notes.get((day, position)) else []
}

// Claims in other modules read the private tables through these, which code can't call.

pub spec fn State.saved_edition(self, day: Date) -> Edition? { @editions.row(day) }
pub spec fn State.saved_story(self, day: Date, id: Text) -> Story? { @stories.row((day, id)) }

pub spec fn State.has_vote(self, day: Date, story_id: Text, voter_id: Text) -> Bool {
  @votes.row((day, story_id, voter_id)) is not none
}

// Only the notes and their signatures differ, so no vote, story or saved page does.
pub spec fn State.differs_only_in_notes(self, before: State) -> Bool {
  identical(self, State { ..before, notes: @notes, signatures: @signatures })
}

// Only that story's disputes differ, so no vote, lock or word does.
pub spec fn State.differs_only_in_disputes(self, before: State, day: Date, id: Text) -> Bool {
  identical(self, State { ..before, stories: @stories })
    and @stories.differs_only_at(before.stories, (day, id))
    and before.saved_story(day, id) is some(was)
    and @saved_story(day, id) is some(story)
    and story == Story { ..was, disputes: story.disputes }
}

// These check nothing. The mutations give the refusals, and the rules stop one that forgets to.

pub fn State.put_invitation(edit self, tx: Tx, invitee_id: Str) {
  @invitations.put(invitee_id, Sender { id: tx.user_id, rank: tx.role })
}

pub fn State.remove_invitation(edit self, invitee_id: Str) { @invitations.remove(invitee_id) }

pub fn State.put_edition(edit self, day: Date, edition: Edition) { @editions.put(day, edition) }
pub fn State.remove_edition(edit self, day: Date) { @editions.remove(day) }

pub fn State.add_story(edit self, day: Date, id: Str, take story: Story) {
  @stories.insert((day, id), story)
}

pub fn State.put_story(edit self, day: Date, id: Str, take story: Story) {
  @stories.put((day, id), story)
}

pub fn State.remove_story(edit self, day: Date, id: Str) { @stories.remove((day, id)) }

pub fn State.add_vote(edit self, tx: Tx, day: Date, story_id: Str, take vote: Vote) {
  @votes.put((day, story_id, tx.user_id), vote)
}

pub fn State.remove_vote(edit self, tx: Tx, day: Date, story_id: Str) {
  @votes.remove((day, story_id, tx.user_id))
}

pub fn State.add_note(edit self, tx: Tx, day: Date, position: Int, note: Note) {
  @notes.put((day, position), @notes_on(day, position) + [note])
  @signatures.insert(note.id, tx.user_id)
}
