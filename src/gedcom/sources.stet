// Reads the source of a birth, a death or a link.
import ../family { Source }
import ./lines { Document, Line }
import ./report { Report }
import ./text_limits { source_limit }

// Each event's first source, without repeats.
pub fn source_of(events: [read Line], document: Document, edit log: Report) -> Source {
  var citations = Set<Text>()
  for event in events {
    line = event.first("SOUR") else continue
    text = citation(line, document, edit log)
    if text.is_empty() { continue }
    citations.add(text)
    whole = citations.keys().join("; ")
    if whole.char_count() > source_limit {
      return Source(log.fit(line, "The source was", whole, source_limit))
    }
  }

  Source(citations.keys().join("; "))
}

// Many people may point to one long record, so this copies little more of it than can be kept.
fn citation(line: Line, document: Document, edit log: Report) -> Text {
  var parts = List<Str>()
  if log.read_target(line, document) is some(source) {
    for part in [some(source), source.first("TITL"), source.first("TEXT")] {
      if parts.is_empty() and part is some(title) and not title.trimmed().is_empty() {
        log.mark_read(title)
        parts.push(title.trimmed())
      }
    }
  }

  if line.first("PAGE") is some(page) {
    log.mark_read(page)
    if not page.trimmed().is_empty() { parts.push(page.trimmed()) }
  }

  parts.map(part => part.first_chars(source_limit + 1)).join(", ")
}
