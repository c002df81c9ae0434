// GEDCOM files, written briefly.

// A file with these records. Its first is on line 2, and a | starts a new line.
pub fn file_of(records: Str) -> Text { "0 HEAD\n{records.replace("|", "\n")}\n0 TRLR\n" }
