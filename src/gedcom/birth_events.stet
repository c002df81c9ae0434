// Reads an INDI's births and baptisms as one bracket. It spans all of the birth dates, and if they
// give no latest year, a baptism may.
import ../family { Birth, Year }
import ./dates
import ./events { Dated, baptism_tags, birth_tags, dates_of }
import ./lines { Document, Line }
import ./report { Report, quoted }
import ./sources { source_of }

// The years that one date allows, and the event that it's under.
data Evidence { event: read Line, years: Birth }

pub fn birth_of(record: Line, document: Document, this_year: Year, edit log: Report) -> Birth {
  claim dates.is_by(result, this_year)

  (births, baptisms) = (record.all(birth_tags), record.all(baptism_tags))
  born = from_births(births, this_year, edit log)
  spanned = spanning_all(born)

  // A baptism's date is no loss once a birth has given the latest year. So then it gets no warning,
  // and it doesn't count as skipped.
  dated = dates_of(baptisms, this_year, edit log)
  baptized = if spanned.latest is none {
    from_baptisms(baptisms, dated, born, edit log)
  } else {
    none
  }

  Birth {
    earliest: spanned.earliest,
    latest: spanned.latest else baptized?.years.latest,
    source: source_of(cited(born, baptized, births + baptisms), document, edit log),
  }
}

// Every usable date. The others get a warning.
fn from_births(births: [read Line], this_year: Year, edit log: Report) -> List<Evidence> {
  from births

  claim every it in result { dates.is_by(it.years, this_year) }

  warn_of_stray_dates(births, edit log)
  var usable = List<Evidence>()
  for it in dates_of(births, this_year, edit log) {
    if it.date is some(date) {
      usable.push(Evidence { event: it.event, years: date.bracket(this_year) })
    } else {
      log.warn(it.line, "The birth date {quoted(it.line)} was left out, since it's unusable.")
    }
  }

  usable
}

fn spanning_all(born: [Evidence]) -> Birth {
  claim result.earliest is none or any it in born { result.earliest == it.years.earliest }
  claim result.latest is none or any it in born { result.latest == it.years.latest }

  var spanned = (born.first() else return Birth {}).years
  for it in born[1..] { spanned = dates.spanning(spanned, it.years) }
  spanned
}

// A latest year that's not before any of the birth dates. `dated` has the baptisms' dates.
fn from_baptisms(
  baptisms: [read Line],
  dated: [Dated],
  born: [Evidence],
  edit log: Report,
) -> Evidence? {
  from dated

  claim if result is some(found) {
    any it in dated { found.years.latest == it.plain_year() }
  }

  warn_of_stray_dates(baptisms, edit log)
  not_before = born.filter_map(it => it.years.earliest).max() else 0
  kept = try first_baptism(dated, not_before, edit log)
  Evidence { event: kept.event, years: Birth { latest: kept.plain_year() } }
}

// The first plain date, unless it's too early. All the others get a warning.
fn first_baptism(dated: [Dated], not_before: Int, edit log: Report) -> read Dated? {
  from dated

  claim if result is some(it) { dated.has(it) }

  first = dated.first_where(it => it.plain_year() is not none)
  kept = if first?.plain_year() is some(year) and year >= not_before { first } else { none }
  for it in dated {
    if it.line.number == kept?.line.number { continue }
    why = match it.plain_year() {
      none => "it isn't a plain date"
      some(year) if year < not_before => "it's before a birth date"
      some(_) if kept is none => "only the first plain one is used"
      some(_) => "another date gives the birth"
    }

    log.warn(it.line, "The baptism date {quoted(it.line)} was left out, since {why}.")
  }

  kept
}

// The events that gave the years. If none did, it's the first of `events` that has a source.
fn cited(born: [Evidence], baptized: Evidence?, events: [read Line]) -> List<read Line> {
  from born, baptized, events

  var found = born.map(it => it.event)
  if baptized is some(it) { found.push(it.event) }
  if found.is_empty() and events.first_where(it => it.has("SOUR")) is some(event) {
    found.push(event)
  }

  found
}

fn warn_of_stray_dates(events: [read Line], edit log: Report) {
  for event in events {
    if event.value.is_blank() or event.says("Y") { continue }
    log.warn(event, "{quoted(event)} was left out, since it isn't on a DATE line.")
  }
}
