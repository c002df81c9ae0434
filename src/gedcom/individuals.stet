// Reads an INDI record as a person.
import ../family { Name, Notes, Person, Place, Year }
import ./birth_events { birth_of }
import ./dates
import ./death_events { death_of, has_death, is_only_dead_after }
import ./events
import ./lines { Document, Line }
import ./report { Report }

// These are the forms' limits, in characters.
const name_limit = 80
const place_limit = 80
const notes_limit = 1_000

// The forms refuse a year that hasn't come yet.
pub spec fn has_no_year_after(person: Person, this_year: Year) -> Bool {
  dates.is_by(person.birth, this_year) and (person.death_year() else 0) <= this_year
}

pub fn person_of(record: Line, document: Document, this_year: Year, edit log: Report) -> Person {
  claim has_no_year_after(result, this_year)

  claim (result.death is not none) == has_death(record, this_year)
  claim if is_only_dead_after(record) { result.death is none }

  log.mark_read(record)
  name = name_of(record, edit log)
  Person {
    name,
    second_name: second_name_of(record, edit log),
    place: place_of(record, edit log),
    birth: birth_of(record, document, this_year, edit log),
    death: death_of(record, document, this_year, edit log),
    notes: notes_of(record, document, edit log),
  }
}

fn name_of(record: Line, edit log: Report) -> Name {
  log.person = "Unknown"
  line = record.first("NAME") else return "Unknown"
  log.mark_read(line)
  whole = whole_name(line)
  name: Name = cut_name(whole) else "Unknown"
  log.person = name
  _ = log.fit(line, "The name was", whole, name_limit)
  name
}

fn second_name_of(record: Line, edit log: Report) -> Name? {
  name_lines = record.all(["NAME"])
  line = try name_lines.get(1)
  log.mark_read(line)
  whole = whole_name(line)
  _ = log.fit(line, "The second name was", whole, name_limit)
  cut_name(whole)
}

fn whole_name(line: Line) -> Text {
  if line.kind is :exact { line.value } else { lines.words_of(line.value).join(" ") }
}

// This is none if the name is blank.
fn cut_name(whole: Str) -> Name? {
  kept = whole.first_chars(name_limit)
  Name.of(if kept == whole { kept } else { kept.trim() })
}

fn place_of(record: Line, edit log: Report) -> Place {
  for tags in [events.residence_tags, events.birth_tags, events.baptism_tags] {
    for event in record.all(tags) {
      line = event.first("PLAC") else continue
      if line.trimmed().is_empty() { continue }
      log.mark_read(event)
      log.mark_read(line)
      return Place(log.fit(line, "The place was", line.trimmed(), place_limit))
    }
  }

  ""
}

// Many people may point to one long note, so this copies little more of it than can be kept.
fn notes_of(record: Line, document: Document, edit log: Report) -> Notes {
  var notes = "", is_cut = false
  for line in record.all(["NOTE"]) {
    note = log.read_target(line, document) else continue
    if is_cut or note.value.is_empty() { continue }
    whole =
      "{notes}{if notes.is_empty() { "" } else { "\n" }}{note.value.first_chars(notes_limit + 1)}"
    notes = log.fit(line, "The notes were", whole, notes_limit)
    is_cut = notes != whole
  }

  Notes(notes)
}
