// A front page as it's read. The newsroom's preview is drawn by the same view.
import icons { Icon }
import locale
import ../../share/links
import ../../share/masthead
import ../../share/story_text { Details }
import ../../src/paper { Notice, Page, Place }
import ./layout { Time }
import ./wording { limits_phrase }

pub view Masthead(children: view()) {
  <header class="masthead">
    <h1>{masthead.name}</h1>
    <p class="motto">{masthead.motto}</p>
    <div class="dateline">children()</div>
  </header>
}

// The lead has the next two stories beside it, and the rest go underneath.
const top_size = 3

pub view Newspaper(page: Page, source_count: Int) {
  live top = min(top_size, page.places.size)

  <Masthead>
    <time>{locale.date(page.day, :full)}</time>
    <span>{reach(page.places, source_count)}</span>
  </Masthead>
  <div class="top">
    for i, place in page.places[..@top] key i { <PlaceOnPage place={place}/> }
  </div>
  if page.places.size > @top {
    <div class="rest">
      for i, place in page.places[@top..] key i { <PlaceOnPage place={place}/> }
    </div>
  }
  <p class="colophon">
    "Our curators chose these stories by vote. To keep the page balanced, it had {limits_phrase(page.limits)}."
  </p>
  if page.withheld > 0 {
    <p class="withheld">"An editor withheld {page.withheld.with_noun("story", "stories")}."</p>
  }
}

fn reach(places: [Place], source_count: Int) -> Text {
  stories = places.filter_map(place => if place is :story(story, _) { some(story) } else { none })
  topics = Set.of(stories.map(story => Text(story.topic))).size.with_noun("topic", "topics")
  sources = source_count.with_noun("source", "sources")
  "{stories.size.with_noun("story", "stories")} · {topics} · {sources}"
}

view PlaceOnPage(place: Place) {
  match place {
    :story(story, corrections) => <Article story={story} corrections={corrections}/>
    :retracted(notice) => <article>
      <div class="retraction">
        <p class="retraction-title">"This story was retracted"</p>
        <PrintedNote notice={notice}/>
      </div>
    </article>
  }
}

view Article(story: Details, corrections: List<Notice>) {
  live address = links.web_address(story.link else "")

  <article>
    <p class="kicker">{story.topic}</p>
    <h2>
      if @address is some(address) {
        <a href={address} rel="external noopener noreferrer">{story.headline}</a>
      } else {
        {story.headline}
      }
    </h2>
    if not story.summary.is_blank() { <p class="standfirst">{story.summary}</p> }
    <p class="credit">
      {story.source}
      if @address is not none { <Icon name={icons.arrow_up_right}/> }
    </p>
    if not corrections.is_empty() {
      <ol class="corrections" aria-label="Corrections">
        for i, notice in corrections key i {
          <li><PrintedNote kind="Correction" notice={notice}/></li>
        }
      </ol>
    }
  </article>
}

// Leave `kind` out under a title that already says what the note is.
pub view PrintedNote(notice: Notice, kind: Str? = none) {
  <p class="note">
    <strong>
      if kind is some(name) { "{name}, " }
      <Time at={notice.at}/> ": "
    </strong>
    <bdi>{notice.reason}</bdi>
  </p>
}
