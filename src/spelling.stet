// When two texts count as the same, and how one is tidied. People type topics, sources, headlines
// and their own names freely. If "Sky News" and "sky  news" counted as two sources, each would get
// its own share of the page. typed_words.stet refuses and saves words by these.
//
// Three forms are only compared, and are never saved or shown:
// - `likeness` says whether a topic, a source or a person's name is one that's already there, and
//   whether anything of a text can be seen.
// - `spaced_likeness` also tells headlines apart by where their words break.
// - `key` says which saved topics or sources share a limit when a page is filled.
//
// `tidied` is the form that's saved and shown.
import unicode
import ../share/direction

// What the limits count a saved name as. Capitals, spaces and invisible characters don't count.
// Published editions are judged by this too, so to match more names, change `likeness` instead.
pub fn key(name: Str) -> Text {
  var visible = ""
  for char in unicode.nfkc(name).chars {
    if not char.is_space() and not unicode.is_default_ignorable(char) { visible.push_char(char) }
  }

  unicode.name_key(visible)
}

// Two names that people type are the same if this is. It goes further than `key`, to the ways in
// which keyboards differ, and a name that matches is saved with the spelling that's already known.
pub fn likeness(name: Str) -> Text {
  var shown = ""
  for char in name.chars {
    if not shows_nothing(char) { shown.push_char(char) }
  }

  var plain = "", letter: Char = ' '
  for char in unicode.nfd(key(shown)).chars {
    if unicode.mark_category(char) is none {
      letter = plain_form(char)
      plain.push_char(letter)
    } else if not varies_with_capitals(char, letter) {
      plain.push_char(char)
    }
  }

  plain
}

// U+2800 is the blank in Braille. The others mark where copied text had a note or a picture.
fn shows_nothing(char: Char) -> Bool {
  is_control(char) or char is '\u{2800}' | '\u{fff9}'..='\u{fffc}'
}

fn plain_form(char: Char) -> Char {
  match char {
    // Quotation marks: straight and curly, angled, cornered, and ornamental.
    '"' | '\u{2018}'..='\u{201f}' | '\u{2bc}' | '\u{2032}' | '\u{2e42}' => '\''
    '«' | '»' | '\u{2039}' | '\u{203a}' | '\u{3008}'..='\u{300b}' => '\''
    '\u{300c}'..='\u{300f}' | '\u{301d}'..='\u{301f}' => '\''
    '\u{275b}'..='\u{2760}' | '\u{276e}' | '\u{276f}' | '\u{1f676}'..='\u{1f678}' => '\''
    '\u{2010}'..='\u{2015}' | '\u{2212}' => '-'
    'ı' => 'i'  // In Turkish, its capital is I.
    else => char
  }
}

// Greek capitals drop their accents, and the Turkish capital of i keeps its dot.
fn varies_with_capitals(mark: Char, letter: Char) -> Bool {
  unicode.script(letter) is :greek or (letter == 'i' and mark == '\u{307}')
}

// Headlines are compared as names are, except that "now here" isn't "nowhere".
pub fn repeats_headline(headline: Str, others: [Text]) -> Bool {
  wanted = likeness(headline)
  others.any(other => likeness(other) == wanted and may_have_same_words(other, headline))
}

// Braille's blank and Hangul's fillers look like a space in some fonts, and like nothing in others.
fn may_have_same_words(first: Str, second: Str) -> Bool {
  blanks = ["\u{2800}", "\u{115f}", "\u{1160}", "\u{3164}", "\u{ffa0}"]
  blanks.any(blank => first.contains(blank) or second.contains(blank))
    or spaced_likeness(first) == spaced_likeness(second)
}

// It keeps a space between two letters or digits, even if the first has an accent.
fn spaced_likeness(headline: Str) -> Text {
  var plain = "", follows_word = false
  for word in unicode.words(headline) {
    for position, char in likeness(word).chars.list() {
      is_wordy = unicode.is_letter(char) or unicode.is_digit(char)
      if position == 0 and follows_word and is_wordy { plain.push(' ') }
      if unicode.mark_category(char) is none { follows_word = is_wordy }
      plain.push_char(char)
    }
  }

  plain
}

// The saved types refuse a blank, but `is_blank` doesn't know most of the invisible characters.
pub fn looks_empty(text: Str) -> Bool { likeness(text).is_empty() }

// Returns the name as it's spelled among `known`, or else as it was typed, but tidied.
pub fn as_known(name: Str, known: [Text]) -> Text {
  wanted = likeness(name)
  known.first_where(other => likeness(other) == wanted) else tidied(name)
}

// Other people will be shown this spelling, or given it, so it loses its stray spaces and its
// control characters, some of which would have it drawn backward.
pub fn tidied(name: Str) -> Text {
  var kept = ""
  for char in name.chars {
    if char.is_space() or not is_control(char) { kept.push_char(char) }
  }

  unicode.words(kept).join(" ")
}

// Unicode's control characters, and those that set the direction of text.
fn is_control(char: Char) -> Bool {
  unicode.category(char) is :control or direction.is_mark(char)
}

// Keeps the first spelling of each name.
pub fn distinct(names: [Text]) -> List<Text> {
  var spellings = Map<Text, Text>()
  for name in names { _ = spellings.get_or_insert(likeness(name), name) }
  spellings.values()
}

expect key(each("Sky News", " sky  NEWS", "SkyNews", "Sky\u{a0}Ne\u{200b}ws")) == "skynews"
expect key("\u{c9}conomie") == key("e\u{301}conomie")
expect likeness("\u{e9}\u{0}\u{333}") == likeness("\u{e9}\u{333}")
expect key("C++") != key("C#")
expect as_known("sky news", ["AP", "Sky News"]) == "Sky News"
expect as_known(" Le  Monde ", ["AP"]) == "Le Monde"
expect distinct(["AP", "Reuters", "ap"]) == ["AP", "Reuters"]
