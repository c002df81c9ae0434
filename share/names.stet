import text_search

// Whether `text` has each word of `typed`. Clerks and visitors are equally free with fadas and
// apostrophes, so those are ignored.
pub fn matches(text: Str, typed: Str) -> Bool {
  plain = simplified(text)
  simplified(typed).words().list().all(word => plain.contains(word))
}

// Folding turns the other kinds into the first of these.
const apostrophes = ["'", "‛", "ʹ", "´", "`"]

fn simplified(text: Str) -> Text {
  var plain = text_search.fold(text)
  for mark in apostrophes { plain = plain.replace(mark, "") }
  plain
}

expect matches("Seán O'Brien", "obrien sean")
expect matches("Sean OBrien", "Seán O’Brien")
expect not matches("Seán O'Brien", "sean tuohy")
