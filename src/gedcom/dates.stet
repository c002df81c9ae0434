// What a GEDCOM date says about a year.
import ../family { Birth, Year }

// A date that's usable. `before` and `after` include the year that they name.
pub type Date = plain(Year) | about(Year) | before(Year) | after(Year) | between(Year, Year)

const first_year = 1000
const years_either_way = 5

table last_day(month: Str) -> Int? {
  "JAN" or "MAR" or "MAY" or "JUL" or "AUG" or "OCT" or "DEC" => 31
  "APR" or "JUN" or "SEP" or "NOV" => 30
  "FEB"                            => 29
  else                             => none
}

pub spec fn Date.last_named(self) -> Int {
  match self {
    :plain(year) | :about(year) | :before(year) | :after(year) => year
    :between(first, last) => max(first, last)
  }
}

pub spec fn is_by(bracket: Birth, this_year: Year) -> Bool {
  (bracket.earliest else 0) <= this_year and (bracket.latest else 0) <= this_year
}

// Whether a date's first word is AFT, in either case.
pub spec fn begins_with_aft(text: Str) -> Bool {
  upper = text.upper_ascii()
  upper.words().list().first() == "AFT"
}

// This is none if the date is unusable.
pub fn parse(text: Str, this_year: Year) -> Date? {
  claim if result is some(date) { date.last_named() <= this_year }
  claim if result is some(date) { (date is :after(_)) == begins_with_aft(text) }

  upper = text.upper_ascii()
  words = upper.words().list()
  match words {
    ["ABT" | "CAL" | "EST", ..] => :about(try plain_year(words[1..], this_year))
    ["BEF", ..] => :before(try plain_year(words[1..], this_year))
    ["AFT", ..] => :after(try plain_year(words[1..], this_year))
    ["BET", ..] => {
      middle = try words.find("AND")
      first = try plain_year(words[1..middle], this_year)
      last = try plain_year(words[middle + 1..], this_year)
      if first <= last { :between(first, last) } else { none }
    }
    else => :plain(try plain_year(words, this_year))
  }
}

// Reads "3 MAR 1868", "MAR 1868" or "1868", if the forms would accept that year.
fn plain_year(words: [Str], this_year: Year) -> Year? {
  is_plain = match words {
    [_] => true
    [month, _] => last_day(month) is not none
    [day, month, _] => 1 <= try day.parse_digits(10) <= try last_day(month)
    else => false
  }

  if not is_plain { return none }
  year = try (try words.last()).parse_digits(10)
  if first_year <= year <= this_year { Year(year) } else { none }
}

pub fn Date.plain_year(self) -> Year? {
  if self is :plain(year) { year } else { none }
}

pub fn Date.bracket(self, this_year: Year) -> Birth {
  match self {
    :plain(year) => Birth { earliest: year, latest: year }
    :about(year) => Birth {
      earliest: Year(max(year - years_either_way, first_year)),
      latest: Year(min(year + years_either_way, this_year)),
    }
    :before(year) => Birth { latest: year }
    :after(year) => Birth { earliest: year }
    :between(earliest, latest) => Birth { earliest, latest }
  }
}

// The bracket that spans both. An end that either leaves open stays open.
pub fn spanning(one: Birth, other: Birth) -> Birth {
  // A bracket that was too narrow could show someone who may be living.
  claim every year: Int {
    if one.allows(year) or other.allows(year) { result.allows(year) }
  }

  claim result.earliest == one.earliest or result.earliest == other.earliest
  claim result.latest == one.latest or result.latest == other.latest

  Birth {
    earliest: if one.earliest is some(a) and other.earliest is some(b) { min(a, b) } else { none },
    latest: if one.latest is some(a) and other.latest is some(b) { max(a, b) } else { none },
  }
}
