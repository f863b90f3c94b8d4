# The Daily Balance

A balanced front page for a news digest. Curators enter the day's stories and vote for those they'd run. The app fills the page in order of support, under the editor's limits on slots, topics and sources. For each story that it skips, it shows which selected stories crowded it out, and how many more votes it needs. The editor publishes the page, and anyone can read it. An editor can also dispute a story before publishing, and correct or retract it afterward, all on the record. NOTES.md has the rules.

## Starting it
It needs Stet, and Node 22.15 or later.

    ADMIN_EMAIL=you@example.com ADMIN_PASSWORD=a-long-password stet run --watch

Open http://127.0.0.1:8081, choose Newsroom, and sign in with those details. Start an edition on the Desk, and invite curators from People. `stet run` prints each invitation in place of mailing it, and so does a built server with SMTP=log. The digest's name is in share/masthead.stet.

Nobody can join without an invitation, since every account can vote. Editors are trusted to invite each person only once. Admins give out roles, and can demote or disable each other. Disabling someone withdraws their votes from every unpublished edition, and each board that lost any says so. Disabling or demoting someone also withdraws each unaccepted invitation that they were the last to send. That leaves out those from before the app recorded senders, which you can withdraw in People.

## When a story is wrong
An editor finds these beside each story on its board. Each takes a reason.
- **Dispute** it before publishing. The votes still fill the page, but if the story has a slot and nobody has lifted the dispute, it's withheld. Visitors are told only how many were.
- **Correct** its headline, source, summary or link afterward, or just add a note. Visitors get the new words, with the reason and the time. The board keeps the source that was voted on. You can always respell a story's own source. Another source is refused if it already has all the slots that it may take on the page that visitors read.
- **Retract** it, which is final. Its place then has only the reason and the time.

Visitors find those notes on the Corrections page too, and never see who wrote one. A reason is shown as it was typed and can't be edited, so don't repeat a libel in it. Only retracting the story takes a correction's reason down, and nothing takes down a retraction's.

## Known limits
- **The app can't know your time zone.** An edition that's published early takes over the home page when its day begins anywhere on Earth, which is at 10:00 UTC on the day before. That's 10:00 in London and 05:00 in New York, in winter. So if you publish tomorrow's edition after that hour, it replaces today's at once.
- **Look-alike letters from another alphabet get past the check on names.** A name that another account has is refused, by the test that sources use. But "Edie" with a Cyrillic first letter counts as a different name. Editors can tell such accounts apart by their addresses, in People.
- **An author can get round a dispute,** by removing a story that has no vote and entering it again, or by rewording another.
- **Nobody is told of an invitation that couldn't be delivered.** It's only in the server's log.
- **Turkish ı counts as i,** so "Akın" and "Akin" are one name.
- **Right-to-left headlines are laid out as English is,** so closing punctuation can be at the wrong end.
- **Two spellings that an earlier release saved in one edition keep a share each,** such as "Wire" with and without an invisible U+FFFC. A new story there takes the first of them.

## What's proved, and what's tested
Proved of filling a page, for any stories and limits, and before any story is withheld (src/lineup.stet):
- The page is in order of votes, with the earliest first on a tie, and is within all three limits. A story runs exactly if those ahead of it left room, and only one page fits that rule.
- Every story either runs or is skipped. A skipped one names each limit that the stories ahead of it had filled, and no other, with exactly the stories that filled it.
- "Needs 2 more votes" is exact. If no other vote changes, the story runs with that many more, and not with fewer. That may be more votes than there are people left to cast them.
- The favorite always leads, and no story loses its slot to one of the same topic and source that has fewer votes.

Proved of what the server sends and saves, for any saved rows:
- The page is filled from all of the day's stories, each with its saved votes, topic and source. It has the selected stories' saved words, in order, but only a count of those that are disputed (src/tally.stet).
- The board has each story once, in order of support, with its number of votes. A selected story has the right slot. A skipped one has the right explanation, and the right number of votes that it needs (src/board.stet).
- A curator's vote is accepted exactly when voting is open and the story is as they saw it, and they can take it back for as long as voting is open (src/votes.stet).
- Disabling someone takes all of their votes out of every unpublished edition, and records that in exactly the editions that had any. No other vote changes, and enabling someone changes none (src/people.stet, src/withdrawal.stet).
- A name counts as taken exactly when another account has it, and it isn't already the person's own (src/account.stet).
- The limits that lock, and the page that's published, are the ones that the editor's screen sent (src/editions.stet, src/publishing.stet). That it sends what its question asked about is only tested, across sign-outs, outages and restarts.
- An editor can't dispute, correct or retract a story, or lift its dispute, if its words or remedies have changed since they saw them. Each remedy that is accepted adds one entry to the story's record, and changes no vote, lock, original wording or other story. A correction saves the words that were typed, apart from tidying its headline and spelling its source (src/remedies.stet).
- Visitors get each story that ran in its own place. It's as it was published, unless it has a note that they can read. A corrected story has its latest words and source, its original topic, and every correction's reason and time. A retracted one has only the retraction's reason and time (src/paper.stet).
- The home page is the latest published edition whose day has begun, or the earliest if none has (src/paper.stet).
- The archive lists no headline, and the Corrections page no note or headline, that a visitor can't read on that day's page (src/paper.stet).
- The home page, a day's page, the archive and the Corrections page are made only from the published pages, their notes and the time, even when they give an error. So beyond what's printed there, visitors learn nothing of votes, names, disputes, unpublished editions or stories that didn't run (src/privacy.stet).

Proved of every change that a user can make, and checked again on each write (src/rules.stet):
- Nobody takes a name that someone else has. Accounts that an earlier release let share one keep it.
- Only an editor changes an edition, its stages go in order, and its limits lock when voting opens.
- Only its author or an editor edits or removes a story, and no vote is left without its story.
- A story's first vote locks its topic and source on the board for good, and records what the story said then. Nothing else locks it. A correction can still change the source that visitors read.
- Only a voter casts or takes back their own vote, and only while voting is open. Each vote records the words that it was cast for.
- The one exception is that an editor may withdraw a disabled person's vote from an unpublished edition. That's recorded, and the record is never removed. That the person is disabled isn't proved, but is checked on every call.
- Only an editor disputes a story or lifts that, and only before publishing. Each step has their id and the time, and stays for as long as the story does.
- What's published is the page that the rule gives for the saved stories and votes, less those that are disputed, and it's within its limits. After that, the saved page, the stories and the votes never change.
- Only an editor adds a note, and only to a story that ran. It has their id and the time, and is never edited or removed. A story takes at most 20 corrections, and nothing after a retraction.

Where the proofs stop:
- "Earliest" means the id that sorts first. That a new story's id sorts after the others is checked on each write, and tested with the clock set back across a restart.
- It's only tested that a story is saved as it was typed, and how a headline is tidied.
- It's only tested that two spellings of a topic, a source or a person's name count as one (src/spelling.stet). A spelling that's missed gets its own share of the page, or passes as a free name. "BBC" and "BBC News" are two sources.
- It's only tested that a curator's other votes stay when they cast one, take one back or edit a story.
- The proof about the page that the editor's screen sent covers how many stories are withheld, but not which. It's only tested that publishing is refused if a different story would now be withheld.
- That a correction takes no source over its limit, under any of its spellings, is checked on each write. It's proved only of the step that picks the source, and not of the stories that it's given. Which spelling it takes is only tested.
- It's checked on each write that no invitation waits while its recorded sender is disabled, or ranks lower than when they sent it. It's only tested that the sender gets recorded, that a withdrawn link stops working, and that a promotion followed by a demotion withdraws one too.
- The proofs take on trust the store's own code, and that sign-in gives the right user and role. They say nothing of a call that panics. Rows that another release saved are only checked against the invariants in src/rules.stet, at a start.
- They end at the server's reply, so every screen is only tested. That includes a page's counts, the Balance panel, and whether a form tells the server what the person really saw.
- On a board, the stage, people's names, buttons, earlier wordings, count of voters, notices of withdrawn votes and lists of remedies are only tested. So are the preview, the warning that an edition will wait for its day, and the Desk's lead.
- It's only tested that the archive and the Corrections page leave nothing out, and are in order, and that the archive's marks are right. The link to older corrections has the id of the last note shown, which is made from the server's clock and a counter.
- The privacy proof covers the four queries that it lists, and not how long a reply takes. Signing in and every other route are tested, in pairs of worlds that differ in votes, stories, names, unpublished editions, and withheld or retracted stories.

Also only tested:
- People can do the rest of what they should, such as open a board, publish, dispute, correct or retract a story, disable someone or add an admin.
- No direction mark turns the app's own words backward, on the screens that src/direction.tests visits.
- Text that can't be seen is refused, and so are a repeated headline, and an edit or a removal from an out-of-date screen.
- Which days can be chosen, and accounts and their roles.

src/whole_day.tests plays generated days on the server and on a plain model, and compares every refusal, board and page. src/invitations.tests does the like for invitations. The tests include races, lost replies, crashes and a failing disk. `stet test --scripts` also runs a 200-story edition with 600 corrections through the built server, and corrects editions that three earlier releases saved, in the test/before_*_data folders.

## Finding your way
- src/ is the server. Start with lineup.stet, which fills a page. records.stet and state.stet have what's saved, tally.stet counts the votes, withdrawal.stet takes out a disabled person's, remedies.stet disputes, corrects and retracts, history.stet shows that to curators, paper.stet works out what visitors read, rules.stet has the rules, and access.stet says who may see and do what. privacy.stet and the _lemmas files are only proofs. Most of the other files export what the screens call.
- site/src/ is the page, which starts in app.stet. site/catalogs/en.json rewords one of Stet's own messages, and site/style.css says why.
- The .tests files are the tests. Run `stet test` and `stet prove`, and `stet accept` after changing a saved type.

The page uses Stet's look, icons, avatar, data table, dialogs, toasts, tabs, menus, combobox and relative times. The stories on a board aren't in a data table, since they're a ranked list with explanations, and sorting by a column would hide why each was skipped. The archive and the Corrections page aren't either, since they're meant to read as a newspaper does. Remedies and withdrawn votes have a date and a time in place of a relative one, since they're a record and are read in a sentence. A correction's new words aren't in a diff view, since they're a line or two under the story's own, and each should read whole. Its source isn't a combobox, since the suggestions are the boards' names and spellings, which are what it's there to mend.

## Putting it online
Stet's pages are experimental, and `stet doc KNOWN.pages` lists their known bugs.

For a hosting service, run `stet release --verify --target x86_64-linux-gnu` and then `stet deploy docker`, which adds a Dockerfile and out/backup. Ship everything in out/, and give it these settings. `stet doc DEPLOY BACKUPS` has the rest.
- HOST=0.0.0.0 serves other machines, and PORT is 8080 by default. HOSTS lists the names that people call it by, separated by commas, such as notes.example.com or a router's nas.lan or nas.fritz.box. The server refuses any other, apart from an address or a local name such as localhost.
- STET_BEHIND_PROXY=https says that a proxy in front of it handles TLS. With no proxy, as on a local network, set it to `none`. Passwords and cookies then travel unencrypted.
- DATA is the folder that it saves in, which has to be on a disk that lasts. After the first start, set DATA_THERE=1, so that it won't start empty if that disk is missing. Back it up with `out/backup --from FOLDER --to NEW_FOLDER`, and never with cp.
- ADMIN_EMAIL and ADMIN_PASSWORD add an admin. Use an address that's yours, since its mail can reset the password. If no admin can sign in, a new address adds another.
- SMTP is the mail relay's HOST:PORT, and SMTP_LOGIN is user:password@HOST if it needs a login. MAIL_FROM is the sender's address, and SITE_URL is where a mail's links lead.
