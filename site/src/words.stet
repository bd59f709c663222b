// Helpers for the page's sentences, which begin with ASCII letters.
pub fn capitalized(text: Str) -> Text {
  first = text.first_bytes(1)
  first.upper_ascii() + text[first.size..]
}

expect capitalized("ski bag") == "Ski bag"
