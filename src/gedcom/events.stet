// The lines of an INDI that say what happened to them, and when.
import ../family { Year }
import ./dates { Date }
import ./lines { Line }
import ./report { Report }

pub const residence_tags: [Str] = ["RESI"]
pub const birth_tags: [Str] = ["BIRT"]
pub const baptism_tags: [Str] = ["CHR", "BAPM"]

// A DATE line, and the event that it's under. `date` is none if it's unusable.
pub data Dated { event: read Line, line: read Line, date: Date? }

pub fn dates_of(events: [read Line], this_year: Year, edit log: Report) -> List<Dated> {
  from events

  claim every it in result {
    if it.date is some(date) { date.last_named() <= this_year }
  }

  claim every it in result { events.has(it.event) }

  var found = List<Dated>()
  for event in events {
    log.mark_read(event)
    for line in event.all(["DATE"]) {
      log.mark_read(line)
      if line.value.is_blank() { continue }
      found.push(Dated { event, line, date: dates.parse(line.value, this_year) })
    }
  }

  found
}

pub fn Dated.plain_year(self) -> Year? { (try @date).plain_year() }
