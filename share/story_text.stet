// What a story says, and what a correction makes of that. These are saved, as the rows in
// src/records.stet are. A form shows the message that follows each `where`.
import ./links

pub type Headline = Text
  where not it.is_blank() and it.char_count() <= 160, "Enter a headline of up to 160 characters."

// A topic or a source.
pub type Label = Text
  where not it.is_blank() and it.char_count() <= 40, "Enter up to 40 characters."

pub type Summary = Text where it.char_count() <= 400, "Keep the summary to 400 characters."

pub type Link = Text
  where it.size <= 1_000 and links.web_address(it) is not none,
    "Enter a web address that begins with https://."

// All that a curator types about a story, and all that a visitor is shown of it.
pub data Details {
  headline: Headline,
  topic: Label,
  source: Label,
  summary: Summary = "",
  link: Link? = none,
}

// The parts of a published story that can be corrected. Read them through `Details.as_corrected`,
// since the source is none in a correction that an earlier release saved.
pub data Words { headline: Headline, summary: Summary, link: Link?, source: Label? = none }

pub fn Details.words(self) -> Words {
  Words { headline: @headline, summary: @summary, link: @link, source: @source }
}

// What a published story says now, given its latest correction, if it has one. A correction with
// no source leaves that as it was published.
pub fn Details.as_corrected(self, latest: Words?) -> Details {
  Words { headline, summary, link, source } = latest else return self
  Details { headline, topic: @topic, source: source else @source, summary, link }
}
