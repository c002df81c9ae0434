// Puts text on GEDCOM lines.
import json
import ./lines

pub data Output { text: Text = "" }

pub fn Output.line(edit self, line: Str) { @text.add("{line}\n") }

// A name or a place fits on one line even if it's all @, and none passes GEDCOM's 255 characters.
const characters_per_line = 100

// `marked` has slashes around the surname.
pub fn Output.name(edit self, name: Str, marked: Str) {
  @value(1, "NAME", marked)
  if lines.words_of(marked).join(" ") != name { @exactly(2, name) }
}

// Writes text without line breaks, unless it's empty.
pub fn Output.phrase(edit self, level: Int, tag: Str, text: Str) {
  if text.is_empty() { return }
  plain = Text(without_controls(text).trim())
  @value(level, tag, plain)
  if plain != text { @exactly(level + 1, text) }
}

// Writes text that may have several lines, unless it's empty.
pub fn Output.paragraphs(edit self, level: Int, tag: Str, text: Str) {
  if text.is_empty() { return }
  plain = text.replace("\r\n", "\n").split_text("\n").map(without_controls).join("\n")
  @value(level, tag, plain)
  if plain != text { @exactly(level + 1, text) }
}

// Adds our own tag, for text that the line above couldn't carry as it is.
fn Output.exactly(edit self, level: Int, text: Str) {
  var quoted = ""
  for c in json.encode(Text(text)).chars {
    if lines.is_control(c) { quoted.add("\\u{Int(c).hex(4)}") } else { quoted.push_char(c) }
  }

  @value(level, lines.exact_tag, quoted)
}

fn without_controls(text: Str) -> Text {
  Text.from_chars(text.char_list().map(c => if lines.is_control(c) { ' ' } else { c }))
}

fn Output.value(edit self, level: Int, tag: Str, text: Str) {
  for row, whole in text.split_text("\n") {
    var start = if row == 0 { "{level} {tag}" } else { "{level + 1} CONT" }, rest = whole
    loop {
      piece = first_piece(rest)
      @line(if piece.is_empty() { start } else { "{start} {piece.replace("@", "@@")}" })
      rest = rest[piece.size..]
      if rest.is_empty() { break }
      start = "{level + 1} CONC"
    }
  }
}

// Many programs trim their lines, so this avoids ending beside a space.
fn first_piece(text: Str) -> Str {
  longest = text.first_chars(characters_per_line)
  if longest.size == text.size { return text }
  for end in reverse 1..=longest.size {
    if text.is_boundary(end) and text[end - 1] != ' ' and text[end] != ' ' { return text[..end] }
  }

  longest
}
