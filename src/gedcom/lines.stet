// GEDCOM's syntax. A file is a list of records, and each is a line with other lines under it.
import calls
import json
import unicode

// A value is a pointer if it's a record's id, such as @I1@. It's exact if it came from our
// own tag, which goes under a line and has its text as a JSON string.
pub type Kind = text | pointer | exact

pub const exact_tag = "_EXACT"

// `value` includes any CONT and CONC lines, and has @ where the file has @@.
pub data Line { number: Int, tag: Str, value: Text, kind: Kind, under: List<Line> = [] }

pub fn Line.first(self, tag: Str) -> read Line? { @under.first_where(line => line.tag == tag) }
pub fn Line.has(self, tag: Str) -> Bool { @first(tag) is not none }

pub fn Line.all(self, tags: [Str]) -> List<read Line> {
  from self

  claim every line in result { tags.has(line.tag) and @under.has(line) }
  claim every line in @under {
    if tags.has(line.tag) { result.has(line) }
  }

  var found = List<read Line>()
  for line in @under {
    if tags.has(line.tag) { found.push(line) }
  }

  found
}

pub fn Line.trimmed(self) -> Str {
  if @kind is :exact { @value } else { @value.trim() }
}

pub fn Line.says(self, word: Str) -> Bool { @trimmed().equals_no_case_ascii(word) }

// GEDCOM has no way to write these, and a program may take one for the end of a line.
pub fn is_control(c: Char) -> Bool {
  c is '\u{0}'..='\u{1f}' | '\u{7f}'..='\u{9f}' | '\u{2028}' | '\u{2029}'
}

// A NAME has slashes around its surname, so those separate words too.
pub fn words_of(text: Str) -> List<Str> {
  unicode
    .split_where(text, c => c == '/' or c.is_space() or is_control(c))
    .filter(word => not word.is_empty())
}

// `records` begins with HEAD and ends with TRLR, and `positions` says where each id is in it.
pub type Document { pub readonly records: List<Line>, positions: Map<Str, Int> }

// The record that a line points to, if there is one and it has this tag.
pub fn Document.follow(self, line: Line, tag: Str) -> read Line? {
  from self

  if line.kind is not :pointer { return none }
  position = try @positions.get(line.value)
  if @records[position].tag == tag { @records[position] } else { none }
}

pub fn parse(bytes: [u8]) -> Document {
  var rest: Str? = decode(bytes), number = 0, positions = Map<Str, Int>()

  // The lines that may still get others under them, by level. The first holds the records.
  var open: List<Line> = [Line { number, tag: "", value: "", kind: :text }]
  while rest is some(remaining) {
    (text, after) = next_line(remaining)
    rest = after
    number += 1
    if text.is_blank() { continue }
    found = split(text)
    if open.size == 1 and not (found is some(first) and first.level == 0 and first.tag == "HEAD") {
      fail calls.invalid("{no_head} Line {number} has something else.")
    }

    if open.size > 1 and open[1].tag == "TRLR" {
      fail calls.invalid("Line {number} comes after TRLR, which has to end the file.")
    }

    parts = found else fail calls.invalid("Line {number} is malformed: it needs a level and a tag.")
    if parts.level >= open.size {
      fail calls.invalid("Line {number} is malformed: it skips a level.")
    }

    close(edit open, parts.level)
    if parts.id is some(id) {
      if positions.has(id) { fail calls.invalid("Line {number} repeats the id {id}.") }
      positions[id] = open[0].under.size
    }

    open.push(Line { number, tag: parts.tag, value: parts.value, kind: :text })
  }

  if open.size == 1 { fail calls.invalid(no_head) }
  if open[1].tag != "TRLR" {
    fail calls.invalid("This file doesn't end with TRLR, so it may have been cut short.")
  }

  close(edit open, 0)
  Document { records: replace(edit open[0].under, []), positions }
}

const no_head = "This file doesn't begin with HEAD, as a GEDCOM file has to."

fn decode(bytes: [u8]) -> Str {
  if bytes.utf8() is some(text) { return text.trim_prefix("\u{feff}") }
  valid = bytes[..bytes.find_invalid_utf8() else panic("it isn't UTF-8")]
  var rest = valid.utf8() else panic("the first fault comes after this"), number = 1
  while next_line(rest).1 is some(after) { (rest, number) = (after, number + 1) }
  fail calls.invalid("Line {number} isn't UTF-8. Save the file as UTF-8, and try again.")
}

const line_ends = ascii_set("\r\n")

// A line ends with CR, LF or both, in either order.
fn next_line(text: Str) -> (Str, Str?) {
  end = text.bytes.find_in(line_ends) else return (text, none)
  is_pair = text[end..].starts_with("\r\n") or text[end..].starts_with("\n\r")
  (text[..end], text[end + (if is_pair { 2 } else { 1 })..])
}

data Parts { level: Int, id: Str?, tag: Str, value: Str }

const tag_letters = ascii_set_where(c => c is 'A'..='Z' | 'a'..='z' | '0'..='9' | '_')

// Only a record has an id. Just one space is dropped after the tag, since CONC needs any others.
fn split(text: Str) -> Parts? {
  (digits, after_level) = text.trim_start().cut(' ')
  if digits.size > 2 { return none }
  level = Int(try digits.parse_digits(10))
  var rest = (try after_level).trim_start(), id: Str? = none
  if level == 0 and rest.cut(' ') is (word, some(after_id)) and is_id(word) {
    (id, rest) = (some(word), after_id.trim_start())
  }

  (tag, value) = rest.cut(' ')
  if tag.is_empty() or not tag.bytes.all(c => tag_letters.has(c)) { return none }
  Parts { level, id, tag, value: value else "" }
}

fn is_id(text: Str) -> Bool {
  text.size > 2
    and text.starts_with("@")
    and text.ends_with("@")
    and text.count("@") == 2
    and not text.starts_with("@#")
}

// Finishes the open lines at this level and deeper, and puts each under the one before it.
fn close(edit open: List<Line>, level: Int) {
  while open.size > level + 1 {
    var line = open.pop() else never
    if open.size > 1 and (line.tag == "CONT" or line.tag == "CONC") {
      edit above = open[open.size - 1]
      if line.tag == "CONT" { above.value.push('\n') }
      above.value.add(line.value)
      above.under.append(take line.under)
    } else {
      line.finish()
      open[open.size - 1].under.push(line)
    }
  }
}

fn Line.finish(edit self) {
  if is_id(@value.trim()) {
    (@value, @kind) = (Text(@value.trim()), :pointer)
  } else {
    @value = @value.replace("@@", "@")
    @restore_exact_text()
  }
}

// Another program may have changed the words and kept our tag, which is then skipped.
fn Line.restore_exact_text(edit self) {
  position = @under.find_where(line => line.tag == exact_tag) else return
  exact = json.try_decode<Text>(@under[position].value) else return
  if words_of(exact) != words_of(@value) { return }
  (@value, @kind) = (exact, :exact)
  _ = @under.remove(position)
}
