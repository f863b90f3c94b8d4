# The Daily Balance

This web app picks the front page of a news digest, so that no one topic or source takes it over. Curators enter the day's stories, and vote for those they'd run. The app fills the page in order of votes, under the editor's limits on slots, topics and sources. When it skips a story, it shows which stories crowded it out, and how many more votes it needs. The editor then publishes the page, and anyone can read it.

## Publishing your first page
You need Stet, and Node 22.15 or later. Start the server from this folder:

    ADMIN_EMAIL=you@example.com ADMIN_PASSWORD=a-long-password stet run --watch

1. Open http://127.0.0.1:8081, choose **Newsroom**, and sign in with that address and password.
2. Press **Start an edition**. Leave the day as it is, and allow 3 slots on the page, 1 for a topic and 2 for a source. Press **Start**.
3. For each of these in turn, press **Add a story**, fill in the form and press **Enter story**.

   | Headline | Topic | Source |
   |-|-|-|
   | Mayor arrested | Politics | Post |
   | Budget passes | Politics | Wire |
   | Rates rise | Economy | Wire |
   | Cup final | Sport | Post |

4. Press **Open voting**, and then **Lock the limits and open voting**.
5. Press **Vote** beside "Budget passes" and "Cup final". They take the first two slots. "Mayor arrested" would come next, since it was entered first, but it's skipped, and "Rates rise" takes the last slot. Under "Mayor arrested" you're told why:

   > The topic Politics is at its limit. Its one slot went to: Budget passes
   >
   > As things stand, it needs 1 more vote to run.

6. Press **Preview and publish**, then **Publish this page**, and then **Publish**.

Anyone who opens http://127.0.0.1:8081 now reads "Budget passes", "Cup final" and "Rates rise", in that order. To give the digest your own name, edit share/masthead.stet.

## Bringing in other people
Invite curators from **People**. Nobody can join without an invitation, since every account can vote, and editors are trusted to invite each person only once. `stet run` prints each invitation in place of mailing it, and so does a built server with SMTP=log. Admins give out roles, and can demote or disable each other.

Disabling someone withdraws their votes from every unpublished edition. Disabling or demoting them also withdraws each unaccepted invitation that they were the last to send. That leaves out those from before the app recorded senders, which you can withdraw in People.

## When a story is wrong
An editor finds these beside each story on its edition's board, and gives a reason for each.
- **Dispute** it before publishing. If it has a slot and nobody has lifted the dispute, it's withheld, and visitors are told only how many stories were.
- **Correct** its headline, source, summary or link afterward, or just add a note. Visitors get the new words, with the reason and the time.
- **Retract** it, which is final. Its place then has only the reason and the time.

Visitors find corrections and retractions on the Corrections page too. A reason is shown as it was typed and can't be edited, so don't repeat a libel in it. Only retracting the story takes a correction's reason down, and nothing takes down a retraction's.

## Known limits
- **The app can't know your time zone.** An edition that's published early takes over the home page when its day begins anywhere on Earth, which is at 10:00 UTC on the day before. That's 10:00 in London and 05:00 in New York, in winter. So if you publish tomorrow's edition after that hour, it replaces today's at once.
- **Look-alike letters from another alphabet get past the check on names.** A name that another account has is refused, by the test that sources use. But "Edie" with a Cyrillic first letter counts as a different name. Editors can tell such accounts apart by their addresses, in People.
- **An author can get round a dispute,** by removing a story that has no vote and entering it again, or by rewording another.
- **Nobody is told of an invitation that couldn't be delivered.** It's only in the server's log.
- **Turkish ı counts as i,** so "Akın" and "Akin" are one name.
- **Right-to-left headlines are laid out as English is,** so closing punctuation can be at the wrong end.
- **Two spellings that an earlier release saved in one edition keep a share each,** such as "Wire" with and without an invisible U+FFFC. A new story there takes the first of them.

## What's proved, and what's only tested
`stet prove` proves these of the server, for any stories, votes and limits:
- The page is in order of votes, and within its limits. A story is skipped exactly when the selected stories ahead of it have filled a limit.
- The board names just the limits and the stories that kept a story out. If no other vote changes, the number of votes that it needs is exact.
- What's published is the page that the saved votes give, less its disputed stories. After that, the saved page, its stories and their votes never change. A correction or a retraction is a dated note beside them, which is never edited or removed.
- The limits lock when voting opens, and a story's topic and source lock on the board at its first vote.
- Only a voter casts or takes back their own vote, and only while voting is open. The one exception is that an editor may withdraw votes from an unpublished edition, which is recorded. Disabling someone withdraws all that they have in such editions, and no other vote.
- Only an editor sets an edition's limits, opens its voting or publishes it, or disputes, corrects or retracts a story. Only its author or an editor edits or removes one.
- The home page, a day's page, the archive and the Corrections page depend only on the published pages, their notes and the time. A day's page has a corrected story's latest words, and only the notice of a retracted one.

These aren't proved, but are checked on every write: a new story comes after the earlier ones in a tie, a withdrawn vote is a disabled person's, a correction takes no source over its limit, and no invitation waits once its recorded sender is disabled or ranks lower than when they sent it.

Tests alone cover these:
- The proofs end at the server's reply, so every screen is only tested. That includes whether Publish sends the page that it asked about.
- Which spellings count as one topic, source, headline or name is only tested. One that's missed gets its own share of the page, and "BBC" and "BBC News" are two sources.
- It's only tested that a story is saved as it was typed, that the archive and the Corrections page leave nothing out, that signing in and invitations work, and that people can do all that their roles allow.

The proofs trust Stet's store and its sign-in. They don't cover a call that panics, or the changes that an earlier release made.

`stet test` plays the app in a simulated browser, with races, lost replies, crashes and a failing disk, and compares generated days with a plain model. With `--scripts`, it also runs a 200-story edition, and data from three earlier releases, through the built server.

## Putting it online
Stet's support for web pages is still experimental.

For a hosting service, run `stet release --verify --target x86_64-linux-gnu` and then `stet deploy docker`, which adds a Dockerfile and out/backup. Ship everything in out/, and give it these settings.
- HOST=0.0.0.0 serves other machines, and PORT is 8080 by default. HOSTS lists the names that people call it by, separated by commas, such as notes.example.com or a router's nas.lan or nas.fritz.box. The server refuses any other, apart from an address or a local name such as localhost.
- STET_BEHIND_PROXY=https says that a proxy in front of it handles TLS. With no proxy, as on a local network, set it to `none`. Passwords and cookies then travel unencrypted.
- DATA is the folder that it saves in, which has to be on a disk that lasts. After the first start, set DATA_THERE=1, so that it won't start empty if that disk is missing. Back it up with `out/backup --from FOLDER --to NEW_FOLDER`, and never with cp.
- ADMIN_EMAIL and ADMIN_PASSWORD add an admin. Use an address that's yours, since its mail can reset the password. If no admin can sign in, a new address adds another.
- SMTP is the mail relay's HOST:PORT, and SMTP_LOGIN is user:password@HOST if it needs a login. MAIL_FROM is the sender's address, and SITE_URL is where a mail's links lead.

## Changing it
NOTES.md has the rest of the rules. AGENTS.md says where things are, and which of Stet's ready-made parts the page leaves out, and why.
