// GEDCOM files, written briefly.

// A file with these records. Its first is on line 2, and a | starts a new line.
pub fn file_of(records: Str) -> Text { "0 HEAD\n{records.replace("|", "\n")}\n0 TRLR\n" }

// Each of a file's records after its header, with a | between lines and without the first level.
pub fn records_on_one_line(file: Str) -> List<Text> {
  file.trim_end().replace("\n", "|").split_text("|0 ")[1..].map(it => Text(it))
}
