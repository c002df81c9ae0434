// Reads an INDI record as a person.
import ../family { Name, Notes, Person, Place, Year }
import ./birth_events { birth_of }
import ./dates
import ./death_events { death_of, has_death, is_only_dead_after }
import ./events
import ./lines { Document, Line }
import ./report { Report }
import ./text_limits { name_limit, notes_limit, place_limit }

// The forms refuse a year that hasn't come yet.
pub spec fn has_no_year_after(person: Person, this_year: Year) -> Bool {
  dates.is_by(person.birth, this_year) and (person.death_year() else 0) <= this_year
}

pub fn person_of(record: Line, document: Document, this_year: Year, edit log: Report) -> Person {
  claim has_no_year_after(result, this_year)

  claim (result.death is not none) == has_death(record, this_year)
  claim if is_only_dead_after(record) { result.death is none }

  name_lines = record.all(["NAME"])
  (first, second) = (name_lines.get(0).map(name_on), name_lines.get(1).map(name_on))
  name: Name = first?.name else "Unknown"

  // Every warning says whom it's about, so none can come before this.
  log.person = name
  log.mark_read(record)
  if first is some(it) { it.account_for("The name was", edit log) }
  if second is some(it) { it.account_for("The second name was", edit log) }
  Person {
    name,
    second_name: second?.name,
    place: place_of(record, edit log),
    birth: birth_of(record, document, this_year, edit log),
    death: death_of(record, document, this_year, edit log),
    notes: notes_of(record, document, edit log),
  }
}

// What's kept of a NAME. `name` is none if that's blank.
data KeptName { line: read Line, name: Name?, was_cut: Bool }

fn name_on(line: Line) -> KeptName {
  from line

  whole = if line.kind is :exact { line.value } else { lines.words_of(line.value).join(" ") }
  kept = whole.first_chars(name_limit)
  was_cut = kept.size < whole.size
  KeptName { line, name: Name.of(if was_cut { kept.trim() } else { kept }), was_cut }
}

fn KeptName.account_for(self, what: Str, edit log: Report) {
  log.mark_read(@line)
  if @was_cut { log.warn_of_cut(@line, what, name_limit) }
}

fn place_of(record: Line, edit log: Report) -> Place {
  for tags in [events.residence_tags, events.birth_tags, events.baptism_tags] {
    for event in record.all(tags) {
      line = event.first("PLAC") else continue
      if line.trimmed().is_empty() { continue }
      log.mark_read(event)
      log.mark_read(line)
      return Place(log.fit(line, "The place was", line.trimmed(), place_limit))
    }
  }

  ""
}

// Many people may point to one long note, so this copies little more of it than can be kept.
fn notes_of(record: Line, document: Document, edit log: Report) -> Notes {
  var notes = "", is_cut = false
  for line in record.all(["NOTE"]) {
    note = log.read_target(line, document) else continue
    if is_cut or note.value.is_empty() { continue }
    whole =
      "{notes}{if notes.is_empty() { "" } else { "\n" }}{note.value.first_chars(notes_limit + 1)}"
    notes = log.fit(line, "The notes were", whole, notes_limit)
    is_cut = notes != whole
  }

  Notes(notes)
}
