# The Daily Balance

A balanced front page for a news digest. Curators enter the day's stories and vote for those they'd run. The app fills the page in order of support, under the editor's limits on slots, topics and sources. For each story that it skips, it shows which selected stories crowded it out, and how many more votes it needs. The editor publishes the page, and anyone can read it. NOTES.md has the rules, and the questions that the brief left open.

## Starting it
It needs Stet, and Node 22.15 or later.

    ADMIN_EMAIL=you@example.com ADMIN_PASSWORD=a-long-password stet run --watch

Open http://127.0.0.1:8081, choose Newsroom, and sign in with those details. Start an edition on the Desk, and invite curators from People. `stet run` prints each invitation in place of mailing it, and so does a built server with SMTP=log. The digest's name is in share/masthead.stet.

Nobody can join without an invitation, since every account can vote. Editors are trusted to invite each person only once. Admins give out roles, and can demote or disable each other.

## What's proved, and what's tested
Proved of filling a page, for any stories and limits (src/lineup.stet):
- The page is in order of votes, with the earliest first on a tie, and is within all three limits.
- Every story either runs or is skipped. A skipped one has at least one reason, and each reason names exactly the selected stories that fill that limit, all of which rank ahead of it.
- The favorite always leads, and no story loses its slot to one of the same topic and source that has fewer votes.

Counting the saved votes, keeping the order of entry, matching spellings and turning the answer into what's shown are only tested. So are "needs 2 more votes", and that a story lists every limit in its way.

Proved of every mutation, and checked again on each write (src/rules.stet):
- Only an editor changes an edition, its stages go in order, and its limits lock when voting opens.
- Only its author or an editor edits or removes a story. A vote locks its topic and source for good, and no vote is left without its story.
- Only a voter casts or takes back their own vote, and only while voting is open.
- What's published is the page that was filled from the saved stories and votes. After that, the page, the stories and the votes never change.

Those say what can't happen. That people can do what they should is tested, and the proofs take the store's own code on trust. Each page is also checked against its limits as it's published.

Only tested: that visitors learn nothing of the votes or of stories that didn't run, that a decision from an out-of-date screen is refused, which days can be chosen, accounts, and every screen. The tests include races, lost replies, crashes and a failing disk. `stet test --scripts` also runs a 200-story edition through the built server.

## Finding your way
- src/ is the server. Start with lineup.stet, which fills a page. records.stet and state.stet have what's saved, rules.stet has the rules, and access.stet says who may see and do what. The other files export what the screens call.
- site/src/ is the page, which starts in app.stet.
- The .tests files are the tests. Run `stet test` and `stet prove`, and `stet accept` after changing a saved type.

The page uses Stet's look, icons, avatar, data table, dialogs, toasts, tabs, menus, combobox and relative times. The stories on a board aren't in a data table, since they're a ranked list with explanations, and sorting by a column would hide why each was skipped. The archive isn't either, since it's meant to read as a newspaper does.

## Putting it online
Stet's pages are experimental, and `stet doc KNOWN.pages` lists their known bugs.

For a hosting service, run `stet release --verify --target x86_64-linux-gnu` and then `stet deploy docker`, which adds a Dockerfile and out/backup. Ship everything in out/, and give it these settings. `stet doc DEPLOY BACKUPS` has the rest.
- HOST=0.0.0.0 serves other machines, and PORT is 8080 by default. HOSTS lists the names that people call it by, separated by commas, such as notes.example.com or a router's nas.lan or nas.fritz.box. The server refuses any other, apart from an address or a local name such as localhost.
- STET_BEHIND_PROXY=https says that a proxy in front of it handles TLS. With no proxy, as on a local network, set it to `none`. Passwords and cookies then travel unencrypted.
- DATA is the folder that it saves in, which has to be on a disk that lasts. After the first start, set DATA_THERE=1, so that it won't start empty if that disk is missing. Back it up with `out/backup --from FOLDER --to NEW_FOLDER`, and never with cp.
- ADMIN_EMAIL and ADMIN_PASSWORD add an admin. Use an address that's yours, since its mail can reset the password. If no admin can sign in, a new address adds another.
- SMTP is the mail relay's HOST:PORT, and SMTP_LOGIN is user:password@HOST if it needs a login. MAIL_FROM is the sender's address, and SITE_URL is where a mail's links lead.
