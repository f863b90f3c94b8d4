// A story's link is shown to every visitor, so it has to be an ordinary web address.
pub fn web_address(text: Str) -> Href? {
  address = text.trim().lower_ascii()
  if not (address.starts_with("https://") or address.starts_with("http://")) { return none }
  safe_href(text)
}

expect web_address(each("https://example.com/a?b=1", " HTTP://example.com ")) is not none
expect web_address(each("", "example.com", "/desk", "javascript:alert(1)", "https://")) is none
