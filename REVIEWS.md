# Reviews

## 8 January 2027, at 1d02aae
I found two bugs. Both let one source take more than its share of a page.

### Bugs, worst first
**1. The invisible character U+FFFC gets past the source limit, the check on taken names and the check on blanks.** It stands for a picture in copied text, and Chromium draws it with no width. Below it's written as `<FFFC>`. Each of these was entered in the app's own forms.

| Input | Right answer | What it did |
|-|-|-|
| With 3 slots, 3 for a topic and 1 for a source, Ann enters "Rates rise" from `Wire`, and "Cup final" from `Wire<FFFC>`. Edie publishes. | "Cup final" is skipped. NOTES.md says that sources that differ only in invisible characters are the same one. | Both ran, each from what reads as "Wire". The Balance panel had "Wire, 1 of 1" twice. |
| Edie is an editor. Bo renames himself `Edie<FFFC>`, and they vote for the same story. | "That name is taken", since NOTES.md gives names the same test. | It was saved. The board read "Backed by Edie and Edie". |
| Edie corrects a story's source to just `<FFFC>`, and gives that as the reason too. | It's refused. Case 5 of the ticket refuses a source that's "only an invisible character", and NOTES.md a reason that can't be seen. | It was published. Visitors saw no source, and a dated note with no reason. |
| Ann enters a story with just `<FFFC>` as its headline, topic and source. | It's refused, as NOTES.md says, since none of it can be seen. | It was entered, took a slot and was published. |

**2. A source in «angle quotes» isn't the same as that source in "straight quotes".**
- Input: with 3 slots, 3 for a topic and 1 for a source, Ann enters "Rates rise" from `"Ведомости"`, and "Cup final" from `«Ведомости»`, as Russian usually prints a paper's name. Edie publishes.
- Right answer: "Cup final" takes the first spelling and is skipped, as it is with `“Ведомости”`. NOTES.md says that sources that differ only in "the style of a quote" are the same one, and that headlines go by the same test.
- What it did: both ran, as two sources. One edition also took all four of the headlines `Mayor says 'no'`, `Mayor says "no"`, `Mayor says «no»` and `Mayor says 「no」`.

### For the owner to decide
README.md or NOTES.md allows each of these. I tried them, and each could hurt someone.
1. **A wrong credit stays if the right source is at its limit.** This is the open question in NOTES.md. After the ticket's case 2, crediting "Mayor arrested" to Wire is refused, so Blog stays under it. The ticket's own example, of a blog that repeated an agency's report, is likely to meet this.
2. **A respelling can be dropped with no warning, while its note is published.** With two stories from "bbc", I corrected each to "BBC". Both corrections were accepted, and both stories still read "bbc", each with a note that can't be removed. That follows the ticket's rule. Getting to "BBC" took three more corrections, one of them to a false source.
3. **A disputed story can run on another story's votes.** Edie disputed "Mayor arrested". Ann then reworded her "Rates rise" to "Mayor arrested!", which kept its 2 votes and was published as the lead. The board marks it as edited, but it's up to the editor to notice.
4. **A story's 21st correction is refused,** even if the first 20 were only notes. A wrong source can then only be retracted.

These are as they were when earlier tickets settled them, or README.md gave them as limits:
- A retraction's reason that repeats the libel, or names a curator, stays public for good.
- "Edie" with a Cyrillic first letter is accepted as a name. "bbc", "BBC News" and "BBC" in Cyrillic are three sources.
- An editor can invite a second address of their own, and each account has a vote.
- Tomorrow's edition, published at 23:32 UTC, is the home page at once.

### What I tried, and found nothing in
I used the built server, by direct calls and in Chromium, and a scene for the network's faults.
- 150 boards with ties and mixed spellings, against a model of my own: slots, reasons and votes needed, and the five pages published from them.
- Corrected sources that were missing, too long, full-width or backward, notes alone, clearing a summary or a link, odd links, dates and addresses, and headlines with markup, Hebrew and emoji.
- Visitors and curators calling what isn't theirs, inviting an existing or higher-ranked account, and signing in as someone else on the same browser.
- Two editors racing for a source's last slot, two admins demoting each other, and two people editing one story.
- Forms and questions left open while a vote, an edit, a dispute, a correction or new limits came in, double clicks, Back and reloads.
- Lost replies, killing the server, and correcting the data of both earlier releases.
- A board of 200 stories at full length, on which a vote showed in half a second.

## 9 January 2027, at 0b134e5
I looked where the review above didn't, and found two more bugs. The code hasn't changed since it, so its two are still open.

### Bugs, worst first
**1. If an editor's session ends while the question before publishing is open, its Publish button publishes a page that they weren't asked about.**
- Input: voting is open, and the page is "Mayor arrested", "Rates rise" and "Cup final". Edie presses "Publish this page", and the question names nothing to be withheld. Her session ends, because her password is changed on another device. Another editor disputes "Mayor arrested". Edie signs in again in the dialog that has appeared, gets the same question back, and presses Publish.
- Right answer: it's refused, and she has to look again, as it is if her session doesn't end. NOTES.md says that the question names each story that will be withheld, that "publishing is refused if those have changed since", and that the published page is the one that the editor was looking at.
- What it did: it was published, and the lead was withheld for good. The question still named no story and no empty slot. Only the dimmed preview behind it had changed.
- With three votes for "Comet sighted" in place of the dispute, that was published as the lead, and "Cup final" lost its slot. I saw both in Chromium. A scene gave the same result for a dispute when the session just ran out, as each does after 30 days. The questions before opening voting and removing a story were rightly refused.

**2. A direction mark in a headline turns the editor's warnings backward, and gets a headline in twice.** The mark is the invisible U+202E, written below as `<RLO>`. Any curator can enter it.

| Input | Right answer | What it did |
|-|-|-|
| Ann enters `Cup final<RLO>`, which reads "Cup final" on the board. It has a slot, and Edie disputes it and goes to publish. | The preview and the question say that it "is disputed, and will be withheld for good". A curator's text shouldn't change the app's own words. | The preview read `“Cup final.doog rof dlehhtiw eb lliw dna ,detupsid si ”`. In the question, the next sentence was backward too: `.ytpme tols 1 sevael tI`. |
| Ann enters `Mayor arrested`, and then `<RLO>detserra royaM`, with room for both. | The second is refused, or isn't drawn as the first. NOTES.md says that two stories in an edition can't have the same headline. | Slots 1 and 2 both read "Mayor arrested", and both were published. |

### For the owner to decide
I tried each of these. No rule forbids them, but each could hurt someone.
1. **A disabled admin's invitations still work.** Al invited a second address as an admin, and was then disabled. The link still set a password, and that account disabled the admin who had disabled Al. A disabled editor's invitation likewise gave an account that voted. People lists such an invitation, but not who sent it.
2. **An author can shed a dispute while their story has no vote.** Ann removed her disputed story and entered the same words again. It was back in the preview, and nothing showed that it had ever been disputed.
3. **An editor isn't told that an invitation couldn't be delivered.** When the relay refused an address for good, inviting it had already succeeded, and the refusal was in the server's log.
4. **Turkish ı and i count as one letter.** "Akin" was refused as taken because of "Akın", and a story from "Sinir" was credited to "Sınır" with no warning. The code means this, so that capitals match, but NOTES.md doesn't say it.
5. **A Hebrew headline is laid out as if it were English.** Its closing "!" is drawn at its beginning on the front page. In an explanation, "2 votes" is split, with the 2 on one side of the headline and "votes" on the other.

### What I tried, and found nothing in
I used the built server, by direct calls and in Chromium, and scenes to let time pass.
- The question before publishing, left open across Back, a restart, 20 minutes offline, and a dispute from the editor's other tab.
- An open form whose row moved, a story typed before a session ended, and whether a private reason or a stale correction comes back in another form after a reload.
- Enter, Tab and Escape among the suggested sources, links in other alphabets, and notes alone on a summary of 400 characters in ten lines.
- Pages drawn by the server with `</script>`, `%SCRIPTS%` and control characters in a story, and dates in five time zones from UTC−11 to UTC+14.
- An address in other capitals, the links of withdrawn and disabled invitees, a reset link after a change of password, a stranger asking to reset an invitee's, a demoted editor's session, and ADMIN_EMAIL set to a curator's or a disabled admin's address.
- A mail relay that was down across a restart, and a slow and a refused address among 40 good ones.
- Data that was cut short, altered, missing or reached through a link, and a second server on the same folder.
- 60 people casting 4,800 votes at once on 200 stories. All were counted, and an open board kept up.
