// What visitors see: the latest front page, any earlier one, the archive and the corrections.
import icons { Icon }
import locale
import time { Date }
import ../../share/masthead
import ../../src/paper { ArchivedIssue, Issue }
import ./layout { Layout }
import ./newspaper { Masthead, Newspaper, PrintedNote }

view ReaderLayout(children: view()) in Layout {
  <div class="reader">
    <nav aria-label="Site">
      <a href="/">"Latest"</a>
      <a href="/archive">"Archive"</a>
      <a href="/corrections">"Corrections"</a>
      <a class="end" href="/desk">"Newsroom"</a>
    </nav>
    <main>children()</main>
  </div>
}

view LatestIssue() at "/" in ReaderLayout {
  live latest = await Server.paper.latest()

  if @latest is some(issue) {
    <IssuePage issue={issue}/>
  } else {
    <Masthead><span>"Coming soon"</span></Masthead>
    <p class="empty">"Our curators are at work on the first edition. Please come back soon."</p>
  }
}

view DatedIssue(day: Date) at "/editions/{day}" in ReaderLayout {
  live issue = await Server.paper.on_day(day)

  <title>"{masthead.name}, {locale.date(day, :long)}"</title>
  <IssuePage issue={@issue}/>
}

view IssuePage(issue: Issue) {
  <Newspaper page={issue.page} source_count={issue.source_count}/>
  <nav aria-label="Other editions">
    if issue.earlier is some(day) {
      <a href="/editions/{day}"><Icon name={icons.arrow_left}/>{locale.date(day, :long)}</a>
    }
    if issue.later is some(day) {
      <a class="end" href="/editions/{day}">
        {locale.date(day, :long)}<Icon name={icons.arrow_right}/>
      </a>
    }
  </nav>
}

view ArchiveScreen(before: Date? = none) at "/archive" in ReaderLayout {
  live archive = await Server.paper.archive(before)

  <title>"{masthead.name} archive"</title>
  <Masthead><span>"Archive"</span></Masthead>
  if @archive.issues.is_empty() { <p class="empty">"There are no editions here yet."</p> }
  for issue in @archive.issues {
    <article class="archived">
      <div>
        <h2><a href="/editions/{issue.day}">{locale.date(issue.day, :full)}</a></h2>
        if issue.corrections + issue.retractions > 0 { <p class="amended">{amendments(issue)}</p> }
      </div>
      <ul>
        for i, headline in issue.headlines key i { <li>{headline}</li> }
      </ul>
    </article>
  }
  <nav aria-label="More editions">
    if before is not none {
      <a href="/archive"><Icon name={icons.arrow_left}/>"Newest editions"</a>
    }
    if @archive.next is some(next) {
      <a class="end" href="/archive?before={next}">
        "Older editions"<Icon name={icons.arrow_right}/>
      </a>
    }
  </nav>
}

fn amendments(issue: ArchivedIssue) -> Text {
  counts = [
    (issue.corrections, issue.corrections.with_noun("correction", "corrections")),
    (issue.retractions, issue.retractions.with_noun("retraction", "retractions")),
  ]

  counts.filter(it => it.0 > 0).map(it => it.1).join(" · ")
}

view CorrectionsScreen(before: Text? = none) at "/corrections" in ReaderLayout {
  live corrections = await Server.paper.corrections(before)

  <title>"{masthead.name} corrections"</title>
  <Masthead><span>"Corrections and retractions"</span></Masthead>
  if @corrections.notes.is_empty() {
    <p class="empty">"There are no corrections or retractions here."</p>
  }
  for i, listed in @corrections.notes key i {
    <article class="archived listed-note">
      <h2><a href="/editions/{listed.day}">"Edition of {locale.date(listed.day, :long)}"</a></h2>
      <div>
        match listed.kind {
          :correction(headline) => {
            <h3>{headline}</h3>
            <PrintedNote kind="Correction" notice={listed.notice}/>
          }
          :retraction => {
            <h3>"A story was retracted"</h3>
            <PrintedNote notice={listed.notice}/>
          }
        }
      </div>
    </article>
  }
  <nav aria-label="More corrections">
    if before is not none {
      <a href="/corrections"><Icon name={icons.arrow_left}/>"Newest corrections"</a>
    }
    if @corrections.next is some(next) {
      <a class="end" href="/corrections?before={next}">
        "Older corrections"<Icon name={icons.arrow_right}/>
      </a>
    }
  </nav>
}
