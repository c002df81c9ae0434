// Makes a data_table search as visitors do. It takes no matcher, but it does find any row that has
// the very text that was typed. So each row has a `found_by`, which is searched but not shown.
import ../../share/names

// A row keeps this, since to simplify a thousand rows at each keystroke is slow.
pub fn plain_text(cells: [Str]) -> Text { names.simplified(cells.join(" ")) }

pub type Search { typed: Text, words: List<Text> }

pub fn Search.new(typed: Str) -> Search {
  Search { typed, words: names.words_in(names.simplified(typed)).map(word => Text(word)) }
}

// Returns what was typed if a row's plain text has each of its words, and otherwise nothing.
pub fn Search.found_by(self, plain: Str) -> Text {
  if @words.all(word => plain.contains(word)) { @typed } else { "" }
}
