// The records that genealogists enter. A form shows the message that follows each `where`.
// The page shares this file, so anyone can read it.

pub type PersonId = Int where it >= 1
pub type Year = Int where 1000 <= it <= 9999, "Enter a year of four digits, such as 1864."

pub type Name = Text
  where not it.is_blank() and it.char_count() <= 80, "Enter a name of up to 80 characters."

pub type Place = Text where it.char_count() <= 80, "Keep the place to 80 characters."
pub type Source = Text where it.char_count() <= 200, "Keep the source to 200 characters."
pub type Notes = Text where it.char_count() <= 1_000, "Keep the notes to 1,000 characters."

// The bracket that a genealogist can put on a birth year. Either end may be unknown.
pub data Birth { earliest: Year? = none, latest: Year? = none, source: Source = "" }
  where (earliest else 0) <= (latest else 9999), "The earliest year can't be after the latest."

pub spec fn Birth.allows(self, year: Int) -> Bool {
  (if @earliest is some(earliest) { year >= earliest })
    and (if @latest is some(latest) { year <= latest })
}

pub data Death { year: Year? = none, source: Source = "" }

pub data Person {
  name: Name,
  second_name: Name? = none,
  place: Place = "",
  birth: Birth = Birth {},
  death: Death? = none,
  notes: Notes = "",
}

pub data Link { parent: PersonId, child: PersonId, source: Source = "" }

pub data Family { people: Map<PersonId, Person> = Map(), links: List<Link> = [] }

// One of the things that a family's records say.
pub type Record = birth(PersonId) | death(PersonId) | link(parent: PersonId, child: PersonId)

pub fn Person.death_year(self) -> Year? { (try @death).year }

pub fn Family.death_year(self, id: PersonId) -> Year? {
  // The narrowing and its claims both call this, so only this claim would notice a mistake in it.
  claim if @people.get(id) is some(person) and person.death is some(death) {
    result == death.year
  } else {
    result is none
  }

  (try @people.get(id)).death_year()
}

pub fn Family.is_dead(self, id: Int) -> Bool {
  PersonId.of(id) is some(known) and @people.get(known) is some(person) and person.death is not none
}

pub spec fn Family.has_record(self, record: Record) -> Bool {
  match record {
    :birth(id) => @people.get(id) is some(person) and person.birth != Birth {}
    :death(id) => @people.get(id) is some(person) and person.death is not none
    :link(parent, child) => any link in @links { link.parent == parent and link.child == child }
  }
}

pub fn Record.people(self) -> List<PersonId> {
  match self {
    :birth(id) | :death(id) => [id]
    :link(parent, child) => [parent, child]
  }
}

// ## One person's years

// The years in which someone may have been born. An end is none if no record bears on it.
pub data Span { earliest: Int? = none, latest: Int? = none }

pub spec fn Span.has(self, year: Int) -> Bool {
  (@earliest else year) <= year <= (@latest else year)
}

// Nobody is born after this year, so a span that ends there says no more than an open one.
pub fn Span.last_year(self, this_year: Year) -> Int { min(@latest else this_year, this_year) }

// The years as they were entered, before any narrowing.
pub fn Birth.span(self) -> Span { Span { earliest: @earliest, latest: @latest } }

// ## Parts of a family

// Every record that this family has is one of `whole`'s.
pub spec fn Family.is_part_of(self, whole: Family) -> Bool {
  every id, kept in @people {
    whole.people.get(id) is some(person)
      and (kept.birth == Birth {} or kept.birth == person.birth)
      and (kept.death is none or kept.death == person.death)
  } and every link in @links { whole.links.has(link) }
}

pub spec fn Family.has_all_it_links(self) -> Bool {
  every link in @links { @people.has(link.parent) and @people.has(link.child) }
}

// The family as it would be if only these people had been entered.
pub fn Family.among(self, ids: Set<PersonId>) -> Family {
  claim every id: PersonId {
    if ids.has(id) { result.people.get(id) == @people.get(id) } else { not result.people.has(id) }
  }

  claim every link in result.links {
    @links.has(link) and ids.has(link.parent) and ids.has(link.child)
  }

  claim result.has_all_it_links()
  claim every link in @links {
    if result.people.has(link.parent) and result.people.has(link.child) { result.links.has(link) }
  }

  var people = copy @people
  people.retain((id, _) => ids.has(id))
  links = @links.filter(link => people.has(link.parent) and people.has(link.child))
  Family { people, links }
}

// The same people, with only the records that `keep` accepts.
pub fn Family.keeping(self, keep: fn(Record) -> Bool) -> Family {
  claim every id, kept in result.people {
    @people.get(id) is some(person)
      and (if keep(:death(id)) { kept.death == person.death } else { kept.death is none })
      and (if keep(:birth(id)) { kept.birth == person.birth } else { kept.birth == Birth {} })
  }

  claim every link in result.links { @links.has(link) and keep(:link(link.parent, link.child)) }

  var people = Map<PersonId, Person>()
  for id, person in @people {
    var kept = copy person
    if not keep(:birth(id)) { kept.birth = Birth {} }
    if not keep(:death(id)) { kept.death = none }
    people[id] = kept
  }

  Family { people, links: @links.filter(link => keep(:link(link.parent, link.child))) }
}

// Just these records, and the people whom they're about.
pub fn Family.only(self, records: [Record]) -> Family {
  claim result.is_part_of(self)

  (kept, named) = (Set.of(records), Set.of(records.flat_map(record => record.people())))
  @among(named).keeping(record => kept.has(record))
}
