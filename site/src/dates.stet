// How years are written.
import ../../src/births { Span }
import ../../src/chart { Figure }

pub fn span(years: Span) -> Text {
  match (years.earliest, years.latest) {
    (some(earliest), some(latest)) if earliest == latest => "{earliest}"
    (some(earliest), some(latest)) => "{earliest}–{latest}"
    (some(earliest), none) => "{earliest} or later"
    (none, some(latest)) => "by {latest}"
    (none, none) => "year unknown"
  }
}

pub fn death(figure: Figure) -> Text {
  if figure.died is some(year) {
    "{year}"
  } else if figure.is_dead {
    "year unknown"
  } else {
    "not recorded"
  }
}
