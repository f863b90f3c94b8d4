// Who may see and do what. Queries and mutations get their rows and their answers from these
// functions, and don't test the caller themselves. rules.stet has its own tests, to check these.
//
// Everyone with an account is a curator, and may read all of the newsroom's work. Only the server
// can make a `User`, so a function that takes one can't be called for a visitor. It only makes a
// `Staff` for an editor or an admin.
part of state

// ## Roles

fn has_role(rank: Int, least: Role) -> Bool { rank >= least.rank() }

pub fn is_editor(user: User) -> Bool { has_role(user.role, :editor) }
pub fn is_admin(user: User) -> Bool { has_role(user.role, :admin) }

pub fn check_is_editor(tx: Tx) {
  if not has_role(tx.role, :editor) { fail calls.forbidden("Only an editor can do that.") }
}

// ## People

pub fn check_may_give_roles(staff: Staff) {
  if not has_role(staff.role, :admin) { fail calls.forbidden("Only an admin can give out roles.") }
}

pub fn check_may_invite(staff: Staff, role: Role) {
  if role is not :curator { check_may_give_roles(staff) }
}

// Whether People offers them a menu for that account. Stet's `members` refuses the same changes.
pub fn may_change_account(staff: Staff, member: members.Member) -> Bool {
  member.role < staff.role
    or (member.role == staff.role and has_role(staff.role, :admin) and member.id != staff.id)
}

// The ids of those whom that person was the last to invite, and who haven't accepted.
pub fn State.invited_by(self, _editor: Staff, sender_id: Str) -> List<Text> {
  @invitations.all().to_list().filter(row => row.1.id == sender_id).map(row => row.0)
}

// ## Editions

// The latest day comes first.
pub fn State.all_editions(self, _curator: User) -> List<(Date, Edition)> {
  @editions.all().reversed().to_list()
}

pub fn State.has_edition(self, _curator: User, day: Date) -> Bool { @editions.has(day) }

pub fn State.edition(self, _curator: User, day: Date) -> Edition {
  @editions.get(day) else fail calls.not_found("There's no edition for that day.")
}

// Returns an edition that hasn't been published, since only its notes change after that.
pub fn State.open_edition(self, curator: User, day: Date) -> Edition {
  edition = @edition(curator, day)
  if edition.stage is :published {
    fail calls.forbidden("This edition has been published, so it can't be changed.")
  }

  edition
}

// Whether the board offers them what `edition_to_manage` allows.
pub fn may_manage(user: User, edition: Edition) -> Bool {
  is_editor(user) and edition.stage is not :published
}

pub fn State.edition_to_manage(self, user: User, tx: Tx, day: Date) -> Edition {
  check_is_editor(tx)
  @open_edition(user, day)
}

pub fn State.page_so_far(self, curator: User, day: Date) -> FrontPage {
  @filled_page(day, @edition(curator, day).limits)
}

// The selected stories that `page_so_far` leaves out.
pub fn State.withheld_so_far(self, curator: User, day: Date) -> List<Details> {
  selected = @selection(day, @edition(curator, day).limits)
  selected.filter(story => story.is_disputed()).map(story => story.details)
}

// ## Stories

// Each comes with its id, in the order that they were entered.
pub fn State.stories_of(self, _curator: User, day: Date) -> List<(Text, Story)> { @entered(day) }

// `rows` is what `stories_of` gave for that day.
pub fn State.candidates_of(
  self,
  _curator: User,
  day: Date,
  rows: [(Text, Story)],
) -> List<Candidate> {
  @candidates(day, rows)
}

pub fn State.latest_stories(self, _curator: User, count: Int) -> List<Story> {
  @stories.all().reversed().limit(count).values()
}

pub fn State.story_count(self, _curator: User, day: Date) -> Int { @stories.count_under(day) }

pub fn State.story(self, _curator: User, day: Date, id: Str) -> Story {
  @stories.get((day, id)) else fail calls.not_found("That story has been removed.")
}

// The board asks this too, so the page offers only what the server would allow.
pub fn may_change_story(user_id: Str, rank: Int, story: Story) -> Bool {
  story.author_id == user_id or has_role(rank, :editor)
}

pub fn State.story_to_change(self, user: User, tx: Tx, day: Date, id: Str) -> Story {
  _ = @open_edition(user, day)
  story = @story(user, day, id)
  if not may_change_story(tx.user_id, tx.role, story) {
    fail calls.forbidden("Only the curator who entered a story, or an editor, can change it.")
  }

  story
}

// ## Remedies

// Whether the board offers them any.
pub fn may_remedy(user: User) -> Bool { is_editor(user) }

// An editor may dispute anyone's story, or lift anyone's dispute.
pub fn State.story_to_dispute(self, user: User, tx: Tx, day: Date, id: Str) -> Story {
  _ = @edition_to_manage(user, tx, day)
  @story(user, day, id)
}

// Returns the story with its position among those that ran.
pub fn State.story_to_amend(self, user: User, tx: Tx, day: Date, id: Str) -> (Story, Int) {
  check_is_editor(tx)
  story = @story(user, day, id)
  position = @position_of(day, story)
    else fail calls.forbidden("Only a story that ran can be corrected or retracted.")

  (story, position)
}

// The id of the editor who wrote it.
pub fn State.signature(self, _curator: User, note: Note) -> Text {
  @signatures.get(note.id) else panic("every note is signed")
}

// ## Votes

// Each comes with its voter's id.
pub fn State.votes_on(self, _curator: User, day: Date, story_id: Str) -> List<(Text, Vote)> {
  claim result.size == @votes.count_in(:under((day, story_id)))

  @votes.all().under((day, story_id)).to_list().map(((key, vote)) => (key.2, vote))
}

pub fn State.vote_count(self, _curator: User, day: Date, story_id: Str) -> Size {
  @votes.count_under((day, story_id))
}

// How many people have a vote on any of the day's stories.
pub fn State.voter_count(self, _curator: User, day: Date) -> Size {
  Set.of(@votes.all().under(day).map(row => row.key().2)).size
}

// Each comes with the id of the person whose votes were withdrawn.
pub fn State.withdrawals_from(self, _curator: User, day: Date) -> List<(Text, List<Moment>)> {
  @withdrawals.all().under(day).to_list().map(((key, times)) => (key.1, times))
}

pub fn State.story_to_vote_on(self, curator: User, day: Date, id: Str) -> Story {
  match @edition(curator, day).stage {
    :gathering => fail calls.forbidden("Voting hasn't opened yet.")
    :voting => @story(curator, day, id)
    :published => fail calls.forbidden("This edition has been published, so voting is over.")
  }
}
