// How the name of an event is written.

import unicode

const keywords = ["not", "and", "or", "implies", "always", "never", "at", "exactly"]

pub fn is_word_char(c: Char) -> Bool { c == '_' or c.is_digit() or unicode.is_letter(c) }

// Whether a name can be written without quotes.
pub fn is_plain(name: Str) -> Bool {
  first = name.get(0) else return false
  not first.is_digit() and not keywords.has(name) and name.char_list().all(is_word_char)
}

pub fn written(name: Str) -> Text {
  if is_plain(name) { name } else { "\"{name.replace("\"", "\"\"")}\"" }
}
