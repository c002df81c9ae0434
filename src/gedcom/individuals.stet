// Reads an INDI record as a person.
import ../family { Birth, Death, Name, Notes, Person, Place, Source, Year }
import ./dates { Date }
import ./lines { Document, Line }
import ./report { Report, quoted }

// These are the forms' limits, in characters.
const name_limit = 80
const place_limit = 80
const source_limit = 200
const notes_limit = 1_000

// The forms refuse a year that hasn't come yet.
pub spec fn has_no_year_after(person: Person, this_year: Year) -> Bool {
  dates.is_by(person.birth, this_year) and (person.death_year() else 0) <= this_year
}

// The harm to avoid is a death that the file doesn't give, which would make someone public.
spec fn has_death(record: Line, this_year: Year) -> Bool {
  any event in record.under {
    event.tag == "DEAT"
      and (event.says("Y")
        or (not event.says("N") and any line in event.under {
          line.tag == "DATE"
            and dates.parse(line.value, this_year) is some(date)
            and date is not :after(_)
        }))
  }
}

// All that the file says of this person's death is when they were last known alive.
spec fn is_only_dead_after(record: Line) -> Bool {
  every event in record.under {
    if event.tag == "DEAT" {
      not event.says("Y") and every line in event.under {
        if line.tag == "DATE" { dates.begins_with_aft(line.value) }
      }
    }
  }
}

pub fn person_of(record: Line, document: Document, this_year: Year, edit log: Report) -> Person {
  claim has_no_year_after(result, this_year)

  claim (result.death is not none) == has_death(record, this_year)
  claim if is_only_dead_after(record) { result.death is none }

  log.mark_read(record)
  name = name_of(record, edit log)
  Person {
    name,
    second_name: second_name_of(record, edit log),
    place: place_of(record, edit log),
    birth: birth_of(record, document, this_year, edit log),
    death: death_of(record, document, this_year, edit log),
    notes: notes_of(record, document, edit log),
  }
}

fn name_of(record: Line, edit log: Report) -> Name {
  log.person = "Unknown"
  line = record.first("NAME") else return "Unknown"
  log.mark_read(line)
  whole = whole_name(line)
  name: Name = cut_name(whole) else "Unknown"
  log.person = name
  _ = log.fit(line, "The name was", whole, name_limit)
  name
}

fn second_name_of(record: Line, edit log: Report) -> Name? {
  name_lines = record.all(["NAME"])
  line = try name_lines.get(1)
  log.mark_read(line)
  whole = whole_name(line)
  _ = log.fit(line, "The second name was", whole, name_limit)
  cut_name(whole)
}

fn whole_name(line: Line) -> Text {
  if line.kind is :exact { line.value } else { lines.words_of(line.value).join(" ") }
}

// This is none if the name is blank.
fn cut_name(whole: Str) -> Name? {
  kept = whole.first_chars(name_limit)
  Name.of(if kept == whole { kept } else { kept.trim() })
}

const residences: [Str] = ["RESI"]
const births: [Str] = ["BIRT"]
const baptisms: [Str] = ["CHR", "BAPM"]

fn place_of(record: Line, edit log: Report) -> Place {
  for tags in [residences, births, baptisms] {
    for event in record.all(tags) {
      line = event.first("PLAC") else continue
      if line.trimmed().is_empty() { continue }
      log.mark_read(event)
      log.mark_read(line)
      return Place(log.fit(line, "The place was", line.trimmed(), place_limit))
    }
  }

  ""
}

// ## Births and deaths

// A DATE line, and the event that it's under. `date` is none if it's unusable.
data Dated { event: read Line, line: read Line, date: Date? }

fn dates_of(events: [read Line], this_year: Year, edit log: Report) -> List<Dated> {
  from events

  claim every it in result {
    if it.date is some(date) { date.last_named() <= this_year }
  }

  claim every it in result { events.has(it.event) }

  var found = List<Dated>()
  for event in events {
    log.mark_read(event)
    for line in event.all(["DATE"]) {
      log.mark_read(line)
      if line.value.is_blank() { continue }
      found.push(Dated { event, line, date: dates.parse(line.value, this_year) })
    }
  }

  found
}

fn Dated.plain_year(self) -> Year? { (try @date).plain_year() }

fn birth_of(record: Line, document: Document, this_year: Year, edit log: Report) -> Birth {
  claim dates.is_by(result, this_year)

  (born, baptized) = (record.all(births), record.all(baptisms))
  warn_of_stray_dates(born, edit log)

  // `cited` has the events that gave the years. No birth date has an earliest year after
  // `last_start`.
  var bracket: Birth? = none, cited = List<read Line>(), last_start = 0
  for it in dates_of(born, this_year, edit log) {
    if it.date is some(date) {
      years = date.bracket(this_year)
      bracket = dates.spanning(bracket else years, years)
      last_start = max(last_start, years.earliest else 0)
      cited.push(it.event)
    } else {
      log.warn(it.line, "The birth date {quoted(it.line)} was left out, since it's unusable.")
    }
  }

  // A baptism's date is no loss once a birth has given the latest year.
  baptism_dates = dates_of(baptized, this_year, edit log)
  if bracket?.latest is none {
    warn_of_stray_dates(baptized, edit log)
    if first_baptism(baptism_dates, last_start, edit log) is some(it) {
      bracket = Birth { earliest: bracket?.earliest, latest: it.plain_year() }
      cited.push(it.event)
    }
  }

  if bracket is none and (born + baptized).first_where(it => it.has("SOUR")) is some(event) {
    cited.push(event)
  }

  Birth { ..(bracket else Birth {}), source: source_of(cited, document, edit log) }
}

// The first plain date, unless it's before `last_start`. All the others get a warning.
fn first_baptism(dated: [Dated], last_start: Int, edit log: Report) -> read Dated? {
  from dated

  claim if result is some(it) { dated.has(it) }

  first = dated.first_where(it => it.plain_year() is not none)
  kept = if first?.plain_year() is some(year) and year >= last_start { first } else { none }
  for it in dated {
    if it.line.number == kept?.line.number { continue }
    why = match it.plain_year() {
      none => "it isn't a plain date"
      some(year) if year < last_start => "it's before a birth date"
      some(_) if kept is none => "only the first plain one is used"
      some(_) => "another date gives the birth"
    }

    log.warn(it.line, "The baptism date {quoted(it.line)} was left out, since {why}.")
  }

  kept
}

fn warn_of_stray_dates(events: [read Line], edit log: Report) {
  for event in events {
    if event.value.is_blank() or event.says("Y") { continue }
    log.warn(event, "{quoted(event)} was left out, since it isn't on a DATE line.")
  }
}

fn death_of(record: Line, document: Document, this_year: Year, edit log: Report) -> Death? {
  claim (result?.year else 0) <= this_year
  claim (result is not none) == has_death(record, this_year)

  events = record.all(["DEAT"])
  recorded = events.filter(event => is_death(event, this_year))
  dated = dates_of(recorded, this_year, edit log)
  with_year = dated.first_where(it => it.plain_year() is not none)
  kept = with_year?.event else recorded.first()
  for event in events {
    if event.number == kept?.number { continue }
    log.warn(event, "A death was left out, since {why_left_out(event, this_year)}.")
    for line in event.all(["DATE"]) { log.mark_read(line) }
  }

  event = try kept
  for it in dated {
    if it.event.number != event.number or it.line.number == with_year?.line.number { continue }
    why = if with_year is none { "it isn't a plain date" } else { "another gives the year" }
    log.warn(it.line, "The death was kept without its date {quoted(it.line)}, since {why}.")
  }

  Death { year: with_year?.plain_year(), source: source_of([event], document, edit log) }
}

// A death makes someone public. Some programs write an empty DEAT for the living, and some
// researchers write AFT for when a person was last known alive.
fn is_death(event: Line, this_year: Year) -> Bool {
  event.says("Y")
    or (not event.says("N") and has_date(event, this_year, date => date is not :after(_)))
}

fn has_date(event: Line, this_year: Year, is_wanted: fn(Date) -> Bool) -> Bool {
  event.under.any(it => {
    it.tag == "DATE" and dates.parse(it.value, this_year) is some(date) and is_wanted(date)
  })
}

fn why_left_out(event: Line, this_year: Year) -> Str {
  if is_death(event, this_year) { return "another was kept" }
  if event.says("N") { return "it says N" }
  if has_date(event, this_year, date => date is :after(_)) {
    return "it's dated only with AFT, which may mean “last known alive”"
  }

  "it has neither Y nor a usable date"
}

// ## Sources and notes
// Many people may point to one long record, so these copy little more of it than can be kept.

// Each event's first source, without repeats.
pub fn source_of(events: [read Line], document: Document, edit log: Report) -> Source {
  var citations = Set<Text>()
  for event in events {
    line = event.first("SOUR") else continue
    text = citation(line, document, edit log)
    if text.is_empty() { continue }
    citations.add(text)
    whole = citations.keys().join("; ")
    if whole.char_count() > source_limit {
      return Source(log.fit(line, "The source was", whole, source_limit))
    }
  }

  Source(citations.keys().join("; "))
}

fn citation(line: Line, document: Document, edit log: Report) -> Text {
  var parts = List<Str>()
  if target(line, document, edit log) is some(source) {
    for part in [some(source), source.first("TITL"), source.first("TEXT")] {
      if parts.is_empty() and part is some(title) and not title.trimmed().is_empty() {
        log.mark_read(title)
        parts.push(title.trimmed())
      }
    }
  }

  if line.first("PAGE") is some(page) {
    log.mark_read(page)
    if not page.trimmed().is_empty() { parts.push(page.trimmed()) }
  }

  parts.map(part => part.first_chars(source_limit + 1)).join(", ")
}

fn notes_of(record: Line, document: Document, edit log: Report) -> Notes {
  var notes = "", is_cut = false
  for line in record.all(["NOTE"]) {
    note = target(line, document, edit log) else continue
    if is_cut or note.value.is_empty() { continue }
    whole =
      "{notes}{if notes.is_empty() { "" } else { "\n" }}{note.value.first_chars(notes_limit + 1)}"
    notes = log.fit(line, "The notes were", whole, notes_limit)
    is_cut = notes != whole
  }

  Notes(notes)
}

// The record that a SOUR or a NOTE points to, or the line itself if it has its own text.
fn target(line: Line, document: Document, edit log: Report) -> read Line? {
  from line, document

  log.mark_read(line)
  if line.kind is not :pointer { return line }
  if document.follow(line, line.tag) is some(found) {
    log.mark_read(found)
    return found
  }

  log.warn(line, "This {line.tag} was left out, since it points to none in the file.")
  none
}
