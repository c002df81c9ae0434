// Matches typed words. A search finds a text that has each of its words. Clerks and visitors are
// equally free with fadas and apostrophes, so those are ignored.
import text_search
import unicode

// What's searched of a person, wherever they're looked for. The People table adds its other cells.
pub fn of_person(name: Str, second_name: Str?, place: Str) -> Text {
  "{name} {second_name else ""} {place}"
}

// Unless it `finds_everything`, a search with no words finds nothing.
pub type Search { words: List<Text>, finds_everything: Bool }

// ## The three kinds of search, and all that differs between them

pub const max_search_bytes = 200

// Anyone can have the server go through every tree for this, so it reads only the start.
pub fn Search.of_all_trees(typed: Str) -> Search {
  Search { words: words_in(typed.first_bytes(max_search_bytes)), finds_everything: false }
}

// A finder offers everyone while it's blank, and nobody for punctuation alone.
pub fn Search.in_finder(typed: Str) -> Search {
  Search { words: words_in(typed), finds_everything: typed.is_blank() }
}

// A table shows every row until a word is typed.
pub fn Search.in_table(typed: Str) -> Search {
  words = words_in(typed)
  Search { finds_everything: words.is_empty(), words }
}

// ## What they have in common

pub fn Search.finds(self, text: Str) -> Bool {
  @finds_everything or @finds_simplified(simplified(text))
}

// For a caller that keeps its texts `simplified`, to search them again and again.
pub fn Search.finds_simplified(self, plain: Str) -> Bool {
  @finds_everything or (not @words.is_empty() and @words.all(word => plain.contains(word)))
}

fn words_in(typed: Str) -> List<Text> {
  plain = simplified(typed)
  parts = unicode.split_where(plain, c => c.is_space() or unicode.is_punctuation_or_symbol(c))
  parts.filter(part => not part.is_empty()).map(part => Text(part))
}

// Folding turns the other kinds into the first of these.
const apostrophes = ["'", "‛", "ʹ", "´", "`"]

pub fn simplified(text: Str) -> Text {
  var plain = text_search.fold(text)
  for mark in apostrophes { plain = plain.replace(mark, "") }
  plain
}
