// Curators type topics and sources freely. If "Sky News" and "sky  news" counted as two sources,
// each would get its own share of the page.
import unicode

// Two names are the same if their keys are. Capitals, spaces and invisible characters don't count.
pub fn key(name: Str) -> Text {
  var visible = ""
  for char in unicode.nfkc(name).chars {
    if not char.is_space() and not unicode.is_default_ignorable(char) { visible.push_char(char) }
  }

  unicode.name_key(visible)
}

// Returns the name as it's spelled among `known`, or else as it was typed, without stray spaces.
pub fn as_known(name: Str, known: [Text]) -> Text {
  wanted = key(name)
  known.first_where(other => key(other) == wanted) else unicode.trim(name).words().list().join(" ")
}

// Keeps the first spelling of each name.
pub fn distinct(names: [Text]) -> List<Text> {
  var by_key = Map<Text, Text>()
  for name in names { _ = by_key.get_or_insert(key(name), name) }
  by_key.values()
}

expect key(each("Sky News", " sky  NEWS", "SkyNews", "Sky\u{a0}Ne\u{200b}ws")) == "skynews"
expect key("\u{c9}conomie") == key("e\u{301}conomie")
expect key("C++") != key("C#")
expect as_known("sky news", ["AP", "Sky News"]) == "Sky News"
expect as_known(" Le  Monde ", ["AP"]) == "Le Monde"
expect distinct(["AP", "Reuters", "ap"]) == ["AP", "Reuters"]
