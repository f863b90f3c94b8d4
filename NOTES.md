# Notes

## Open questions
None.

## Rules that always hold
Who may do what:
- A visitor needs no account, and reads published front pages and their corrections. They never see a story that didn't run, an unpublished edition, a vote or a curator's name.
- A curator is invited by an editor. They see every edition, story and vote, enter stories, edit or remove their own, and vote.
- An editor is a curator too, with the same one vote for each story. They also start editions, set their limits, open voting, publish, edit or remove anyone's story, and invite or disable curators. Only they dispute, correct or retract a story, or lift a dispute.
- An admin is an editor who also gives out roles.
- An invitation can't be accepted once its sender has been disabled or demoted. That withdraws, in the same step, each unaccepted invitation that they were the last to send, which frees its name and its address. Enabling or promoting them brings none back.
- Nobody can take a name that someone else has, whether that account is active, invited or disabled.

Filling the page:
- Stories are taken by votes, and the one that was entered first wins a tie, whatever the server's clock said.
- A story is skipped only when the page is full, or its topic or its source has all the slots that it may take. So a story with no votes runs if there's room, and an editor has no veto but the remedies below.
- The page never has more stories than slots, or more of one topic or one source than the limit. However a source is respelled, it gets one share, and a correction may not take it over its limit. Spellings that an earlier release saved as two keep the slots that it gave them.
- Every skipped story is explained by the selected stories that crowded it out.
- What's published is the page that the votes gave, less the stories that are disputed then, and the one that the editor was last asked about. If it has changed since, even while they were signed out, nothing is published until they're asked afresh.

The home page:
- It's the latest published edition whose day has begun somewhere on Earth, which is at 10:00 UTC on the day before. If none has begun, it's the earliest.
- So a page whose day hasn't begun anywhere is never there in place of one whose day has.

Keeping the vote fair:
- An edition goes from gathering stories, to voting, to published, and never back.
- The limits lock when voting opens.
- A story's topic and source lock on the board at its first vote, for editors too, and stay locked if that vote is taken back or withdrawn.
- Only a vote locks a story, and what's recorded then is what the story said.
- A curator has one vote for each story. Only they can cast it or take it back, and only while voting is open.
- Disabling someone withdraws their votes from every unpublished edition, in the same step. A vote goes in no other way than these two, and never from a published edition.
- Each board that lost votes in that way tells curators, for good, whose they were and why they went. Visitors see none of this.
- A vote records the words that it was cast for.
- Nobody can remove a story while it has a vote.
- Nothing about an edition changes once it's published, except by a correction or a retraction.

The remedies, which are to dispute, correct or retract a story:
- No remedy changes a vote, puts a story on the page or reorders it. None changes a lock, a slot, an explanation or another story either.
- A selected story that's still disputed at publishing is withheld for good. Nothing takes its slot, and the others close up. A page isn't published with all of its stories withheld.
- Only a story that ran can be corrected or retracted. It keeps its topic, takes up to 20 corrections, and takes nothing more once it's retracted.
- No published story changes without a dated note that visitors can read, and the newsroom's record of that change is never edited or removed.
- Curators see who disputed a story, when and why, and who lifted that, for as long as the story is there.
- Visitors get nothing of a withheld story but the count, and nothing more of a retracted one but its notice. They get only a corrected story's latest words and source, and never see who acted.

## Other rules
- There's one edition for each day. It can be started up to a week ahead, but not for a day that has ended everywhere on Earth. One that's running late can still be voted on and published.
- An edition can be deleted only while it has no stories and voting hasn't opened.
- A page has 1 to 30 slots, and an edition up to 200 stories. Stories can still be entered while voting is open.
- Curators type their own topics and sources. Those that differ only in capitals, spacing, invisible characters or the style of a quote or a dash are the same one, and take the spelling that the edition already has, or that a locked story has. Accents count, except in Greek. All quotation marks are the same one, as are an apostrophe and the 《》 round a Chinese title, and U+FFF9 to U+FFFC are invisible.
- Two stories in an edition can't have the same headline. That's by the same test, except that it counts whether two letters or digits have space between them. No spacing counts in a headline that has Braille's blank or a Hangul filler, since those may or may not look like a space.
- A headline, a topic, a source or a person's name is refused if none of it can be seen. Each is saved without stray spaces, control characters or marks that set the direction of text.
- No mark that sets the direction of text turns the app's own words backward. A summary, a link, a reason and whatever an earlier release saved keep their marks, but are quoted without them wherever the app's words follow.
- Editing a story keeps its votes and its place in a tie. Curators are shown what it said at its first vote, and the words that each of its votes was cast for, wherever those differ from what it says now.
- Words, slots and names that an earlier release saved stay as they are, even where they'd now be refused or count as one. An edit or a correction only checks and tidies the parts that it changes.
- A vote is refused if the story has changed since the curator saw it.
- People choose the name that others see, and can change it. Two names are the same by the test that sources use, and one that's taken is refused wherever it's typed.
- People may respell their own name, and be invited again under it. It's free again once they change it, or their invitation is withdrawn. Accounts that an earlier release let share a name keep it.
- The question before disabling someone says that their invitations will be withdrawn. Making an admin an editor withdraws all of theirs, even a curator's. Accepted accounts stay, and so does an invitation that an earlier release sent, unless it has been sent again since.
- An admin who is added by the server's settings is called "Admin", or if that's taken, "Admin 2" and so on.
- Someone who is disabled keeps their stories. Enabling them brings no vote back, but they may vote again.
- A board has a notice for each time that it lost someone's votes, with when that was and the name that they have now.
- Someone whom an earlier release disabled keeps their votes, until they're enabled and disabled again.
- A story may have a summary, and a link to an http or https address, which visitors see too.
- A page with empty slots can be published, but not one with no stories.
- Visitors see an edition as soon as it's published. One that's early is at its own address and in the archive, and takes over the home page by itself when its day begins. The editor is told so before publishing it, unless it's the earliest and so is the home page at once.
- A dispute, a correction and a retraction each need a reason of up to 300 characters, which is refused if none of it can be seen. Lifting a dispute needs none.
- Each of those four is refused if the story's words or its remedies have changed since the editor saw them. A vote doesn't count as a change. A form that's refused for this has to be opened again.
- A story has one dispute at a time, at either stage before publishing, and can be disputed again once that's lifted. A dispute survives an edit, and goes with its story if that's removed.
- The board asks a disputed story's voters to think again, until it's published.
- The preview and the question before publishing name each story that will be withheld. Publishing is refused if those have changed since, even if the rest of the page hasn't.
- Editions that an earlier release published can be corrected and retracted too.
- A correction changes any of a headline, a source, a summary and a link, or only adds a note. A new headline can't be the same as another that visitors can read on that page, so it may be one that was skipped, withheld, retracted or corrected away.
- A new source is checked and tidied like a new story's. If it respells the story's own source, it's saved as typed, even at that source's limit, and other stories keep their spellings. Otherwise it takes the spelling that's highest on the page that visitors read, or else it's as typed. A page counts all of a source's spellings as one source.
- A change to another source is refused if the other stories that visitors can read on that page already fill its limit. A source that's left as it is always passes, and keeps its spelling.
- A correction that an earlier release saved leaves its story's source as it was published.
- A story's corrections are under it, oldest first, each with its reason and time. A retracted story's place says once that it was retracted, with only when and why, and so does the Corrections page. A page that loses every story is still that day's page.
- The archive, the Desk's lead, a published edition's preview and a page's counts follow corrections, and leave out withheld and retracted stories. The archive says how many corrections and retractions each edition shows.
- The Corrections page lists those that visitors can read, the latest written first, whatever the server's clock said, and 20 at a time. A correction is listed under its story's present headline.
- A published board keeps its words, sources, votes, Balance panel and explanations. It shows each remedy with its time, its reason, any new words or source, and the name that its editor has now.
