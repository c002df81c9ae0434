import text_search
import unicode

// Whether `typed` has a word, and `text` has each of them. Clerks and visitors are equally free
// with fadas and apostrophes, so those are ignored.
pub fn matches(text: Str, typed: Str) -> Bool {
  (plain, wanted) = (simplified(text), simplified(typed))
  words = words_in(wanted)
  not words.is_empty() and words.all(word => plain.contains(word))
}

pub fn words_in(plain: Str) -> List<Str> {
  parts = unicode.split_where(plain, c => c.is_space() or unicode.is_punctuation_or_symbol(c))
  parts.filter(part => not part.is_empty())
}

// Folding turns the other kinds into the first of these.
const apostrophes = ["'", "‛", "ʹ", "´", "`"]

pub fn simplified(text: Str) -> Text {
  var plain = text_search.fold(text)
  for mark in apostrophes { plain = plain.replace(mark, "") }
  plain
}

expect matches("Seán O'Brien", "obrien sean")
expect matches("Sean OBrien", "Seán O’Brien")
expect not matches("Seán O'Brien", "sean tuohy")
