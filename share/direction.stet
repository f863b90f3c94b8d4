// The invisible marks that set the direction of text. One that's left open turns the rest of its
// paragraph backward, and a <bdi> can't hold it, since the text can close that with another mark.

pub fn is_mark(char: Char) -> Bool {
  char is '\u{61c}' | '\u{200e}' | '\u{200f}' | '\u{202a}'..='\u{202e}' | '\u{2066}'..='\u{2069}'
}

// For saved text that the app's own words follow.
pub fn unmarked(text: Str) -> Text {
  var kept = ""
  for char in text.chars {
    if not is_mark(char) { kept.push_char(char) }
  }

  kept
}
