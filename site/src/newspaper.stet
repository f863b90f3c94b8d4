// A front page as it's read. The newsroom's preview is drawn by the same view.
import icons { Icon }
import locale
import ../../share/links
import ../../share/masthead
import ../../src/paper { Page }
import ../../src/records { Details }
import ./wording { limits_phrase }

pub view Masthead(children: view()) {
  <header class="masthead">
    <h1>{masthead.name}</h1>
    <p class="motto">{masthead.motto}</p>
    <div class="dateline">children()</div>
  </header>
}

// The lead has the next two stories beside it, and the rest go underneath.
const top_size = 3

pub view Newspaper(page: Page) {
  live top = min(top_size, page.stories.size)

  <Masthead>
    <time>{locale.date(page.day, :full)}</time>
    <span>{reach(page.stories)}</span>
  </Masthead>
  <div class="top">
    for i, story in page.stories[..@top] key i { <Article story={story}/> }
  </div>
  if page.stories.size > @top {
    <div class="rest">
      for i, story in page.stories[@top..] key i { <Article story={story}/> }
    </div>
  }
  <p class="colophon">
    "Our curators chose these stories by vote. To keep the page balanced, it had {limits_phrase(page.limits)}."
  </p>
  if page.withheld > 0 {
    <p class="withheld">"An editor withheld {page.withheld.with_noun("story", "stories")}."</p>
  }
}

fn reach(stories: [Details]) -> Text {
  topics = Set.of(stories.map(story => Text(story.topic))).size.with_noun("topic", "topics")
  sources = Set.of(stories.map(story => Text(story.source))).size.with_noun("source", "sources")
  "{stories.size.with_noun("story", "stories")} · {topics} · {sources}"
}

view Article(story: Details) {
  live address = links.web_address(story.link else "")

  <article>
    <p class="kicker">{story.topic}</p>
    <h2>
      if @address is some(address) {
        <a href={address} rel="external noopener noreferrer">{story.headline}</a>
      } else {
        {story.headline}
      }
    </h2>
    if not story.summary.is_blank() { <p class="standfirst">{story.summary}</p> }
    <p class="credit">
      {story.source}
      if @address is not none { <Icon name={icons.arrow_up_right}/> }
    </p>
  </article>
}
