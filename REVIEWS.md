# Reviews

## 8 January 2027, at 1d02aae
I found two bugs. Both let one source take more than its share of a page.

### Bugs, worst first
**1. The invisible character U+FFFC gets past the source limit, the check on taken names and the check on blanks.** It stands for a picture in copied text, and Chromium draws it with no width. Below it's written as `<FFFC>`. Each of these was entered in the app's own forms.

| Input | Right answer | What it did |
|-|-|-|
| With 3 slots, 3 for a topic and 1 for a source, Ann enters "Rates rise" from `Wire`, and "Cup final" from `Wire<FFFC>`. Edie publishes. | "Cup final" is skipped. NOTES.md says that sources that differ only in invisible characters are the same one. | Both ran, each from what reads as "Wire". The Balance panel had "Wire, 1 of 1" twice. |
| Edie is an editor. Bo renames himself `Edie<FFFC>`, and they vote for the same story. | "That name is taken", since NOTES.md gives names the same test. | It was saved. The board read "Backed by Edie and Edie". |
| Edie corrects a story's source to just `<FFFC>`, and gives that as the reason too. | It's refused. Case 5 of the ticket refuses a source that's "only an invisible character", and NOTES.md a reason that can't be seen. | It was published. Visitors saw no source, and a dated note with no reason. |
| Ann enters a story with just `<FFFC>` as its headline, topic and source. | It's refused, as NOTES.md says, since none of it can be seen. | It was entered, took a slot and was published. |

**2. A source in «angle quotes» isn't the same as that source in "straight quotes".**
- Input: with 3 slots, 3 for a topic and 1 for a source, Ann enters "Rates rise" from `"Ведомости"`, and "Cup final" from `«Ведомости»`, as Russian usually prints a paper's name. Edie publishes.
- Right answer: "Cup final" takes the first spelling and is skipped, as it is with `“Ведомости”`. NOTES.md says that sources that differ only in "the style of a quote" are the same one, and that headlines go by the same test.
- What it did: both ran, as two sources. One edition also took all four of the headlines `Mayor says 'no'`, `Mayor says "no"`, `Mayor says «no»` and `Mayor says 「no」`.

### For the owner to decide
README.md or NOTES.md allows each of these. I tried them, and each could hurt someone.
1. **A wrong credit stays if the right source is at its limit.** This is the open question in NOTES.md. After the ticket's case 2, crediting "Mayor arrested" to Wire is refused, so Blog stays under it. The ticket's own example, of a blog that repeated an agency's report, is likely to meet this.
2. **A respelling can be dropped with no warning, while its note is published.** With two stories from "bbc", I corrected each to "BBC". Both corrections were accepted, and both stories still read "bbc", each with a note that can't be removed. That follows the ticket's rule. Getting to "BBC" took three more corrections, one of them to a false source.
3. **A disputed story can run on another story's votes.** Edie disputed "Mayor arrested". Ann then reworded her "Rates rise" to "Mayor arrested!", which kept its 2 votes and was published as the lead. The board marks it as edited, but it's up to the editor to notice.
4. **A story's 21st correction is refused,** even if the first 20 were only notes. A wrong source can then only be retracted.

These are as they were when earlier tickets settled them, or README.md gave them as limits:
- A retraction's reason that repeats the libel, or names a curator, stays public for good.
- "Edie" with a Cyrillic first letter is accepted as a name. "bbc", "BBC News" and "BBC" in Cyrillic are three sources.
- An editor can invite a second address of their own, and each account has a vote.
- Tomorrow's edition, published at 23:32 UTC, is the home page at once.

### What I tried, and found nothing in
I used the built server, by direct calls and in Chromium, and a scene for the network's faults.
- 150 boards with ties and mixed spellings, against a model of my own: slots, reasons and votes needed, and the five pages published from them.
- Corrected sources that were missing, too long, full-width or backward, notes alone, clearing a summary or a link, odd links, dates and addresses, and headlines with markup, Hebrew and emoji.
- Visitors and curators calling what isn't theirs, inviting an existing or higher-ranked account, and signing in as someone else on the same browser.
- Two editors racing for a source's last slot, two admins demoting each other, and two people editing one story.
- Forms and questions left open while a vote, an edit, a dispute, a correction or new limits came in, double clicks, Back and reloads.
- Lost replies, killing the server, and correcting the data of both earlier releases.
- A board of 200 stories at full length, on which a vote showed in half a second.
