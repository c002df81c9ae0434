// Makes a data_table search as visitors do. It takes no matcher, but it does find any row that has
// the very text that was typed. So each row has a `found_by`, which is searched but not shown.
import ../../share/names

// Returns what was typed if it should find a row with these cells, and otherwise nothing.
pub fn found_by(cells: [Str], typed: Str) -> Text {
  if not names.has_a_word(typed) or names.matches(cells.join(" "), typed) { typed } else { "" }
}
