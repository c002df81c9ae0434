// The records that genealogists enter. A form shows the message that follows each `where`.

pub const max_person_id = 1 << 48

pub type PersonId = Int where 1 <= it <= max_person_id
pub type Year = Int where 1000 <= it <= 9999, "Enter a year of four digits, such as 1864."

pub type Name = Text
  where not it.is_blank() and it.char_count() <= 80, "Enter a name of up to 80 characters."

pub type Place = Text where it.char_count() <= 80, "Keep the place to 80 characters."
pub type Source = Text where it.char_count() <= 200, "Keep the source to 200 characters."
pub type Notes = Text where it.char_count() <= 1_000, "Keep the notes to 1,000 characters."

// The bracket that a genealogist can put on a birth year. Either end may be unknown.
pub data Birth { earliest: Year? = none, latest: Year? = none, source: Source = "" }
  where (earliest else 0) <= (latest else 9999), "The earliest year can't be after the latest."

pub data Death { year: Year? = none, source: Source = "" }

pub data Person {
  name: Name,
  place: Place = "",
  birth: Birth = Birth {},
  death: Death? = none,
  notes: Notes = "",
}

pub data Link { parent: PersonId, child: PersonId, source: Source = "" }

pub data Family { people: Map<PersonId, Person> = Map(), links: List<Link> = [] }

// One of the things that a family's records say.
pub type Record = birth(PersonId) | death(PersonId) | link(parent: PersonId, child: PersonId)

pub fn Person.death_year(self) -> Year? { (try @death).year }

pub fn Family.death_year(self, id: PersonId) -> Year? { (try @people.get(id)).death_year() }
