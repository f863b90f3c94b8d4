import calls { Edit }
import server/scenarios
import ./account
import ./main { play }
import ./newsroom { enter, reword, start_today, story, today }
import ./people
import ./stories

// Each row is one piece of a name, in the ways that keyboards, word processors and capitals give
// it.
const pieces: List<List<Text>> = [
  ["a", "A", "\u{ff41}"],
  ["é", "É", "e\u{301}"],
  ["e", "E"],
  ["i", "I", "İ", "ı"],
  ["ß", "SS", "ẞ"],
  ["ή", "Η", "Ή", "η"],
  ["ϊ", "ΐ", "Ϊ"],
  ["σ", "ς", "Σ"],
  ["й", "Й"],
  ["и", "И"],
  ["'", "\u{2018}", "\u{2019}", "\u{2bc}", "\u{2032}", "\"", "\u{201c}", "\u{201d}", "\u{201e}"],
  ["-", "\u{2010}", "\u{2011}", "\u{2013}", "\u{2014}", "\u{2212}"],
  ["+"],
  ["#"],
]

const gaps: List<Text> = [
  "",
  " ",
  "\t",
  "\u{a0}",
  "\u{ad}",
  "\u{200b}",
  "\u{1}",
  "\u{7f}",
  "\u{2800}",
  "\u{3164}",
  "\u{fffc}",
]

// `ways` chooses how each piece is typed, and what comes after it.
fn typed(name: [u8], ways: [(u8, u8)]) -> Text {
  var text = ""
  for i, piece in name {
    (forms, (form, gap)) = (pieces[Int(piece) % pieces.size], ways[i])
    text.add("{forms[Int(form) % forms.size]}{gaps[Int(gap) % gaps.size]}")
  }

  text
}

test "a name is recognized however it's typed, and no other is taken for it" (
  name: [u8; 3],
  other: [u8; 3],
  first_ways: [(u8, u8); 3],
  ways: [(u8, u8); 3],
) {
  known = typed(name, first_ways)
  expect as_known(typed(name, ways), [copy known]) == known
  expect distinct([copy known, typed(name, ways)]) == [copy known]

  is_same = every i in 0..3 { Int(name[i]) % pieces.size == Int(other[i]) % pieces.size }
  expect (distinct([known, typed(other, ways)]).size == 1) == is_same
}

// ## Hidden characters

// Every character that Unicode gives this property.
fn characters_with(property: Str) -> List<Text> {
  ranges = unicode.property_ranges(property) else panic("Unicode has that property")
  var found = List<Text>()
  for range in ranges.chunks(2) {
    for code in range[0]..=range[1] { found.push("{Char(code)}") }
  }

  found
}

// Chromium was also asked to draw each of Unicode's other marks, symbols and format characters, up
// to U+1FFFF. Those listed here left no ink.
fn invisible_characters() -> List<Text> {
  characters_with("Default_Ignorable_Code_Point")
    + characters_with("Cc")
    + ["\u{2800}", "\u{fff9}", "\u{fffa}", "\u{fffb}", "\u{fffc}"]
}

test "no invisible character makes a name another, or stands for one" {
  for hidden in invisible_characters() {
    expect looks_empty(hidden) and as_known("{hidden}Wi{hidden}re{hidden}", ["Wire"]) == "Wire"
  }
}

test "every quotation mark counts as the same one, and not as none" {
  // Unicode doesn't list the ornaments, or the angled marks that Chinese puts round a paper's name.
  others = "❛❜\u{275d}\u{275e}❟❠❮❯🙶🙷🙸〈〉《》".chars.list().map(char => "{char}")
  for mark in characters_with("Quotation_Mark") + others {
    expect as_known("{mark}Wire{mark}", ["Wire", "(Wire)", `"Wire"`]) == `"Wire"`
  }
}

test "nothing that has to be filled in can be left looking empty" with scenarios {
  set_time_limit(2m)
  hidden = invisible_characters()
  play(() => {
    editor = start_today()
    id = enter(editor, "Rates rise", "Economy", "Post")
    for chunk in hidden.chunks(39) {
      blank = "{chunk.join("")}\u{2800}"
      for typed in [story(blank, "A", "B"), story("A", blank, "B"), story("A", "B", blank)] {
        expect editor.send(Server.stories.add(today, typed)) fails e and e.kind is :invalid
        expect reword(editor, id, details => { details = typed }) fails e and e.kind is :invalid
      }

      expect editor.send(Server.account.rename(Edit.of("Edie", blank))) fails e
        and e.kind is :invalid
      expect editor.send(Server.people.invite(blank, "ann@example.com", :curator)) fails e
        and e.kind is :invalid
    }
  })
}

test "a spelling that others will be given has no control characters" {
  for control in characters_with("Bidi_Control") + characters_with("Cc") {
    expect as_known("{control}Sky {control}News{control}", []) == "Sky News"
  }

  // Persian needs its joiners, and so do some emoji.
  for name in ["می\u{200c}خوانیم", "👩\u{200d}🔬"] { expect as_known(name, []) == name }
}

test "a blank that may look like a space doesn't get a headline in twice" {
  for blank in ["\u{2800}", "\u{115f}", "\u{1160}", "\u{3164}", "\u{ffa0}"] {
    for other in ["now here", "nowhere"] {
      expect repeats_headline("now{blank}here", [other])
      expect repeats_headline(other, ["now{blank}here"])
    }
  }
}
