// Keeps account of what an import leaves out.
import ./lines { Document, Line }

pub data Warning { line: Int, person: Text, message: Text }
pub data Skipped { key tag: Text, count: Int }

pub type Report {
  pub person: Text = "",  // Whom the next warnings are about.
  warnings: List<Warning> = [],
  read_lines: Set<Int> = Set(),
}

pub fn Report.new() -> Report { Report {} }

// A line that's never marked counts as skipped.
pub fn Report.mark_read(edit self, line: Line) { @read_lines.add(line.number) }

pub fn Report.warn(edit self, line: Line, message: Str) {
  @mark_read(line)
  @warnings.push(Warning { line: line.number, person: @person, message })
}

// The record that a SOUR or a NOTE points to, or the line itself if it has its own text.
pub fn Report.read_target(edit self, line: Line, document: Document) -> read Line? {
  from line, document

  @mark_read(line)
  if line.kind is not :pointer { return line }
  if document.follow(line, line.tag) is some(found) {
    @mark_read(found)
    return found
  }

  @warn(line, "This {line.tag} was left out, since it points to none in the file.")
  none
}

// A line's value, or the start of it, for a warning.
pub fn quoted(line: Line) -> Text {
  start = line.trimmed().first_chars(60)
  "“{start}{if start == line.trimmed() { "" } else { "…" }}”"
}

// Cuts text to a limit, with a warning if that loses any.
pub fn Report.fit(edit self, line: Line, what: Str, text: Str, limit: Int) -> Text {
  kept = text.first_chars(limit)
  if kept.size < text.size { @warn_of_cut(line, what, limit) }
  kept
}

pub fn Report.warn_of_cut(edit self, line: Line, what: Str, limit: Int) {
  @warn(line, "{what} cut to {limit.with_commas()} characters.")
}

pub fn Report.warnings_by_line(self) -> List<Warning> { @warnings.sorted_by(it => it.line) }

// The commonest come first. This leaves out the header, which is about the file and not the family.
pub fn Report.skipped(self, document: Document) -> List<Skipped> {
  var counts = Map<Text, Int>()
  @count_skipped(document.records[1..document.records.size - 1], edit counts)
  counts.map((tag, count) => Skipped { tag, count }).sorted_by(it => (-it.count, it.tag[..]))
}

fn Report.count_skipped(self, siblings: [Line], edit counts: Map<Text, Int>) {
  for line in siblings {
    if @read_lines.has(line.number) {
      @count_skipped(line.under, edit counts)
    } else {
      counts.get_or_insert(line.tag, 0) += 1
    }
  }
}
