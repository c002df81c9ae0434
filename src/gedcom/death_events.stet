// Reads an INDI's DEATs as one death, or as none.
import ../family { Death, Year }
import ./dates { Date }
import ./events { dates_of }
import ./lines { Document, Line }
import ./report { Report, quoted }
import ./sources { source_of }

// The harm to avoid is a death that the file doesn't give, which would make someone public.
pub spec fn has_death(record: Line, this_year: Year) -> Bool {
  any event in record.under {
    event.tag == "DEAT"
      and (event.says("Y")
        or (not event.says("N") and any line in event.under {
          line.tag == "DATE"
            and dates.parse(line.value, this_year) is some(date)
            and date is not :after(_)
        }))
  }
}

// All that the file says of this person's death is when they were last known alive.
pub spec fn is_only_dead_after(record: Line) -> Bool {
  every event in record.under {
    if event.tag == "DEAT" {
      not event.says("Y") and every line in event.under {
        if line.tag == "DATE" { dates.begins_with_aft(line.value) }
      }
    }
  }
}

pub fn death_of(record: Line, document: Document, this_year: Year, edit log: Report) -> Death? {
  claim (result?.year else 0) <= this_year
  claim (result is not none) == has_death(record, this_year)

  events = record.all(["DEAT"])
  recorded = events.filter(event => is_death(event, this_year))
  dated = dates_of(recorded, this_year, edit log)
  with_year = dated.first_where(it => it.plain_year() is not none)
  kept = with_year?.event else recorded.first()
  for event in events {
    if event.number == kept?.number { continue }
    log.warn(event, "A death was left out, since {why_left_out(event, this_year)}.")
    for line in event.all(["DATE"]) { log.mark_read(line) }
  }

  event = try kept
  for it in dated {
    if it.event.number != event.number or it.line.number == with_year?.line.number { continue }
    why = if with_year is none { "it isn't a plain date" } else { "another gives the year" }
    log.warn(it.line, "The death was kept without its date {quoted(it.line)}, since {why}.")
  }

  Death { year: with_year?.plain_year(), source: source_of([event], document, edit log) }
}

// A death makes someone public. Some programs write an empty DEAT for the living, and some
// researchers write AFT for when a person was last known alive.
fn is_death(event: Line, this_year: Year) -> Bool {
  event.says("Y")
    or (not event.says("N") and has_date(event, this_year, date => date is not :after(_)))
}

fn has_date(event: Line, this_year: Year, is_wanted: fn(Date) -> Bool) -> Bool {
  event.under.any(it => {
    it.tag == "DATE" and dates.parse(it.value, this_year) is some(date) and is_wanted(date)
  })
}

fn why_left_out(event: Line, this_year: Year) -> Str {
  if is_death(event, this_year) { return "another was kept" }
  if event.says("N") { return "it says N" }
  if has_date(event, this_year, date => date is :after(_)) {
    return "it's dated only with AFT, which may mean “last known alive”"
  }

  "it has neither Y nor a usable date"
}
