# Notes

## Rules that always hold
Who may do what:
- A visitor needs no account, and reads published front pages and their corrections. They never see a story that didn't run, an unpublished edition, a vote or a curator's name.
- Nobody has an account unless they're invited, or are an admin whom the server's settings added.
- A curator sees every edition, story and vote, enters stories, edits or removes their own, and votes.
- An editor is a curator too, with the same one vote for each story. They also start editions, set their limits, open voting, publish, edit or remove anyone's story, and invite or disable curators. Only they dispute, correct or retract a story, or lift a dispute.
- An admin is an editor who also gives out roles.
- An invitation can't be accepted once its sender has been disabled or demoted, even from admin to editor. That withdraws, in the same step, each unaccepted invitation that they were the last to send, which frees its name and its address. Enabling or promoting them brings none back.
- Nobody can take a name that someone else has, whether that account is active, invited or disabled.

Filling the page:
- Stories are taken by votes, and the one that was entered first wins a tie, whatever the server's clock said.
- A story is skipped only when the page is full, or its topic or its source has all the slots that it may take. So a story with no votes runs if there's room, and an editor has no veto but the remedies below.
- The page never has more stories than slots, or more of one topic or one source than the limit. However a source is respelled, it gets one share, and a correction may not take it over its limit.
- Every skipped story is explained by the selected stories that crowded it out.
- What's published is the page that the votes gave, less the stories that are disputed then, and the one that the editor was last asked about. If it has changed since, even while they were signed out, nothing is published until they're asked afresh.

The home page:
- It's the latest published edition whose day has begun somewhere on Earth, or the earliest if none has. So a page whose day hasn't begun never hides one whose day has.

Keeping the vote fair:
- An edition goes from gathering stories, to voting, to published, and never back.
- The limits lock when voting opens.
- A story's topic and source lock on the board at its first vote, for editors too, and stay locked if that vote is taken back or withdrawn. Nothing else locks it.
- Each vote records the words that it was cast for, and the lock records what the story said then.
- A curator has one vote for each story. Only they can cast it or take it back, and only while voting is open.
- Disabling someone withdraws their votes from every unpublished edition, in the same step. A vote goes in no other way than these two, and never from a published edition.
- Each time that a board loses votes in that way, it tells curators, for good, whose they were, and when and why they went. Visitors see none of this.
- Nobody can remove a story while it has a vote.
- Nothing about an edition changes once it's published, except by a correction or a retraction.

The remedies, which are to dispute, correct or retract a story:
- No remedy changes a vote, puts a story on the page or reorders it. None changes a lock, a slot, an explanation or another story either.
- A selected story that's still disputed at publishing is withheld for good. Nothing takes its slot, and the others close up. A page isn't published with all of its stories withheld.
- Only a story that ran can be corrected or retracted. It keeps its topic, takes up to 20 corrections, and takes nothing more once it's retracted.
- No published story changes without a dated note that visitors can read, and the newsroom's record of that change is never edited or removed.
- Curators see who disputed a story, when and why, and who lifted that, for as long as the story is there.
- Visitors get nothing of a withheld story but the count, and nothing more of a retracted one but its notice. They get only a corrected story's latest words and source, and never see who acted.

What an earlier release saved:
- It stays as it is, even where the rules above or below would now refuse it, or count two things as one. So two spellings of a source keep the slots that they were given, and two accounts keep a name that they share. A disabled person keeps their votes until they're disabled again, and an invitation outlives its sender unless it's sent again.
- Its editions can be corrected and retracted, and its corrections leave a story's source as it was published. An edit or a correction only checks and tidies the parts that it changes.

## Other rules
Editions:
- There's one edition for each day. It can be started up to a week ahead, but not for a day that has ended everywhere on Earth. One that's running late can still be voted on and published.
- An edition can be deleted only while it has no stories and voting hasn't opened.
- A page has 1 to 30 slots, and an edition up to 200 stories. A page with empty slots can be published, but not one with no stories.
- The preview and the question before publishing name each story that will be withheld. A change to those stops a Publish, even if the rest of the page is the same.
- An edition that's published early is at its own address and in the archive at once. The editor is told beforehand if it will have to wait to be the home page.

Stories and votes:
- Stories can still be entered while voting is open. One may have a summary, and a link to an http or https address, which visitors see too.
- Editing a story keeps its votes and its place in a tie. Curators are shown what it said at its first vote, and the words that each of its votes was cast for, wherever those differ from what it says now.
- A vote is refused if the story has changed since the curator saw it.

Typed words:
- Two topics, two sources or two people's names are the same if they differ only in capitals, spacing, invisible characters or the style of a quote or a dash. Accents count, except in Greek. All quotation marks are the same one, as are an apostrophe and the 《》 round a Chinese title, and U+FFF9 to U+FFFC are invisible.
- A story's topic or source takes the spelling that the edition already has, and a locked story keeps its own.
- Two stories in an edition can't have the same headline. That's by the same test, except that it counts whether two letters or digits have space between them. No spacing counts in a headline that has Braille's blank or a Hangul filler, since those may or may not look like a space.
- A headline, a topic, a source, a person's name or a reason is refused if none of it can be seen. All but a reason are saved without stray spaces, control characters or marks that set the direction of text.
- No such mark turns the app's own words backward. A saved text that has one is quoted without it wherever the app's words follow.

People:
- People choose the name that others see, and can change or respell it, or be invited again under it. It's free again once they change it, or their invitation is withdrawn.
- An admin who is added by the server's settings is called "Admin", or if that's taken, "Admin 2" and so on.
- The question before disabling someone says that their votes and their invitations will be withdrawn. They keep their stories. Enabling them brings no vote back, but they may vote again.

Remedies:
- A reason has up to 300 characters. Lifting a dispute needs none.
- A remedy, or the lifting of a dispute, is refused if the story's words or its remedies have changed since the editor saw them. A vote doesn't count as a change. A form that's refused for this has to be opened again.
- A story has one dispute at a time, at either stage before publishing, and can be disputed again once that's lifted. A dispute survives an edit, and goes with its story if that's removed. Until publishing, the board asks the story's voters to think again.
- A corrected headline can't be the same as another that visitors can read on that page, so it may be one that was skipped, withheld, retracted or corrected away.
- A corrected source is checked and tidied like a new story's. If it respells the story's own, it's saved as typed, even at that source's limit, and other stories keep their spellings. Any other is refused if the stories that visitors can read on that page already fill its limit, and otherwise takes the spelling that's highest among them, if they have one.
- A story's corrections are under it, oldest first. A retraction is said once in its story's place, and once on the Corrections page. A page that loses every story is still that day's page.
- The archive, the Desk's lead, a published edition's preview and a page's counts follow corrections, and leave out withheld and retracted stories. A page counts all of a source's spellings as one. The archive says how many corrections and retractions each edition shows.
- The Corrections page lists those that visitors can read, the latest written first, whatever the server's clock said, and 20 at a time. A correction is listed under its story's present headline.
- A board keeps the words and sources that were voted on. It shows each remedy with its time, its reason and any new words or source. A remedy or a notice of withdrawn votes has the name that the person has now.
