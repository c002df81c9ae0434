// Puts records into words for the team.
import ./family { Birth, Death, Person }

pub fn birth(bracket: Birth) -> Text {
  match (bracket.earliest, bracket.latest) {
    (some(earliest), some(latest)) if earliest == latest => "born in {earliest}"
    (some(earliest), some(latest)) => "born between {earliest} and {latest}"
    (some(earliest), none) => "born in {earliest} or later"
    (none, some(latest)) => "born by {latest}"
    (none, none) => "no birth year"
  }
}

pub fn death(recorded: Death?) -> Text {
  known = recorded else return "no death recorded"
  if known.year is some(year) { "died in {year}" } else { "died, year unknown" }
}

// An edit's line in the history. It has the old dates, so that a mistake can be put back.
pub fn correction(before: Person, after: Person) -> Text {
  pairs = [
    (Text(before.name), Text(after.name)),
    (birth(before.birth), birth(after.birth)),
    (death(before.death), death(after.death)),
  ]

  others = [
    ("the second name", before.second_name != after.second_name),
    ("the place", before.place != after.place),
    ("the birth's source", before.birth.source != after.birth.source),
    ("the death's source", (before.death?.source else "") != (after.death?.source else "")),
    ("the notes", before.notes != after.notes),
  ]

  changes = pairs.filter(((was, now)) => was != now).map(((was, now)) => "{was} → {now}")
    + others.filter(((_, has_changed)) => has_changed).map(((part, _)) => "changed {part}")
  "Corrected {after.name}: {changes.join("; ")}"
}
