// How years are written.
import ../../src/chart { Figure }
import ../../src/family { Span }

pub fn span(years: Span) -> Text {
  match (years.earliest, years.latest) {
    (some(earliest), some(latest)) if earliest == latest => "{earliest}"
    (some(earliest), some(latest)) => "{earliest}–{latest}"
    (some(earliest), none) => "{earliest} or later"
    (none, some(latest)) => "by {latest}"
    (none, none) => "year unknown"
  }
}

pub fn death(figure: Figure) -> Text {
  if figure.died is some(year) {
    "{year}"
  } else if figure.is_dead {
    "year unknown"
  } else {
    "not recorded"
  }
}

// What goes with a name in a list, as in "b. 1834–1838 · d. 1899 · Kilbarron".
pub fn caption(figure: Figure) -> Text {
  var parts: List<Text> = ["b. {span(figure.born)}"]
  if figure.is_dead { parts.push("d. {death(figure)}") }
  if not figure.place.is_blank() { parts.push(figure.place) }
  parts.join(" · ")
}
