// Reads an INDI's births and baptisms as one bracket.
import ../family { Birth, Year }
import ./dates
import ./events { Dated, baptism_tags, birth_tags, dates_of }
import ./lines { Document, Line }
import ./report { Report, quoted }
import ./sources { source_of }

pub fn birth_of(record: Line, document: Document, this_year: Year, edit log: Report) -> Birth {
  claim dates.is_by(result, this_year)

  (born, baptized) = (record.all(birth_tags), record.all(baptism_tags))
  warn_of_stray_dates(born, edit log)

  // `cited` has the events that gave the years. No birth date has an earliest year after
  // `last_start`.
  var bracket: Birth? = none, cited = List<read Line>(), last_start = 0
  for it in dates_of(born, this_year, edit log) {
    if it.date is some(date) {
      years = date.bracket(this_year)
      bracket = dates.spanning(bracket else years, years)
      last_start = max(last_start, years.earliest else 0)
      cited.push(it.event)
    } else {
      log.warn(it.line, "The birth date {quoted(it.line)} was left out, since it's unusable.")
    }
  }

  // A baptism's date is no loss once a birth has given the latest year.
  baptism_dates = dates_of(baptized, this_year, edit log)
  if bracket?.latest is none {
    warn_of_stray_dates(baptized, edit log)
    if first_baptism(baptism_dates, last_start, edit log) is some(it) {
      bracket = Birth { earliest: bracket?.earliest, latest: it.plain_year() }
      cited.push(it.event)
    }
  }

  if bracket is none and (born + baptized).first_where(it => it.has("SOUR")) is some(event) {
    cited.push(event)
  }

  Birth { ..(bracket else Birth {}), source: source_of(cited, document, edit log) }
}

// The first plain date, unless it's before `last_start`. All the others get a warning.
fn first_baptism(dated: [Dated], last_start: Int, edit log: Report) -> read Dated? {
  from dated

  claim if result is some(it) { dated.has(it) }

  first = dated.first_where(it => it.plain_year() is not none)
  kept = if first?.plain_year() is some(year) and year >= last_start { first } else { none }
  for it in dated {
    if it.line.number == kept?.line.number { continue }
    why = match it.plain_year() {
      none => "it isn't a plain date"
      some(year) if year < last_start => "it's before a birth date"
      some(_) if kept is none => "only the first plain one is used"
      some(_) => "another date gives the birth"
    }

    log.warn(it.line, "The baptism date {quoted(it.line)} was left out, since {why}.")
  }

  kept
}

fn warn_of_stray_dates(events: [read Line], edit log: Report) {
  for event in events {
    if event.value.is_blank() or event.says("Y") { continue }
    log.warn(event, "{quoted(event)} was left out, since it isn't on a DATE line.")
  }
}
