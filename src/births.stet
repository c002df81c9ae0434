// Narrows everyone's possible birth years from a family's records.
import ../share/ages { oldest_parent, years_after_death, youngest_parent }
import ./family { Family, Link, Person, PersonId, Record, Span, Year }
import ./limits { Bounds, Limit, Ranges, Solution, Years, far, year_zero }

// ## What the records mean
// These say when the records could all be true, if everyone was born in their year in `births`.

pub spec fn fits(births: Years, kin: Family, this_year: Year) -> Bool {
  births.at(year_zero) == 0
    and every id, person in kin.people { fits_person(births.at(id), person, this_year) }
    and every link in kin.links { fits_link(births, link, kin.death_year(link.parent)) }
}

pub spec fn fits_person(born: Int, person: Person, this_year: Year) -> Bool {
  born <= this_year
    and (if person.birth.earliest is some(earliest) { born >= earliest })
    and (if person.birth.latest is some(latest) { born <= latest })
    and (if person.death is some(death) and death.year is some(died) { born <= died })
}

pub spec fn fits_link(births: Years, link: Link, parents_death: Year?) -> Bool {
  youngest_parent <= births.at(link.child) - births.at(link.parent) <= oldest_parent
    and (if parents_death is some(died) { births.at(link.child) <= died + years_after_death })
}

// This leaves out every record that's about anyone but `ids`.
pub spec fn fits_among(births: Years, kin: Family, ids: Set<PersonId>, this_year: Year) -> Bool {
  births.at(year_zero) == 0
    and every id, person in kin.people {
      if ids.has(id) { fits_person(births.at(id), person, this_year) }
    }
    and every link in kin.links {
      if ids.has(link.parent) and ids.has(link.child) {
        fits_link(births, link, kin.death_year(link.parent))
      }
    }
}

pub spec fn can_be_true(kin: Family, this_year: Year) -> Bool {
  any births: Years { fits(births, kin, this_year) }
}

pub spec fn is_born_by(kin: Family, id: PersonId, year: Int, this_year: Year) -> Bool {
  every births: Years {
    if fits(births, kin, this_year) { births.at(id) <= year }
  }
}

// Whether some of the records, which could all be true, put this birth after `year`. That still
// means something while the rest contradict them.
pub spec fn is_put_after(kin: Family, id: PersonId, year: Int, this_year: Year) -> Bool {
  any part: Family {
    part.is_part_of(kin)
      and part.has_all_it_links()
      and can_be_true(part, this_year)
      and every births: Years {
        if fits(births, part, this_year) { births.at(id) > year }
      }
  }
}

pub spec fn has_every_fit(ranges: Ranges, kin: Family, this_year: Year) -> Bool {
  every births: Years {
    if fits(births, kin, this_year) {
      every id: Int {
        ranges.earliest.years.at(id) <= births.at(id) <= ranges.latest.years.at(id)
      }
    }
  }
}

// ## What a few of the records mean

// Whether each of these records is true, whatever the family's others say.
pub spec fn fits_records(births: Years, kin: Family, records: [Record], this_year: Year) -> Bool {
  every record in records {
    match record {
      :birth(id) => kin.people.get(id) is some(person)
        and (if person.birth.earliest is some(earliest) { births.at(id) >= earliest })
        and (if person.birth.latest is some(latest) { births.at(id) <= latest })
      :death(id) => if kin.death_year(id) is some(died) { births.at(id) <= died }
      :link(parent, child) => youngest_parent
          <= births.at(child) - births.at(parent)
          <= oldest_parent
        and (if records.has(:death(parent)) and kin.death_year(parent) is some(died) {
          births.at(child) <= died + years_after_death
        })
    }
  }
    and births.at(year_zero) == 0
    and every id, _ in kin.people { births.at(id) <= this_year }
}

// These are records of this family, and no birth years fit them all.
pub spec fn contradict(kin: Family, records: [Record], this_year: Year) -> Bool {
  every record in records { kin.has_record(record) }
    and every births: Years { not fits_records(births, kin, records, this_year) }
}

pub spec fn follows_from_its_records(limit: Limit, kin: Family, this_year: Year) -> Bool {
  every record in limit.records { kin.has_record(record) } and every births: Years {
    if fits_records(births, kin, limit.records, this_year) { limit.allows(births) }
  }
}

pub spec fn is_impossible_loop(steps: [Limit], kin: Family, this_year: Year) -> Bool {
  every step in steps { follows_from_its_records(step, kin, this_year) }
    and every births: Years { not limits.obeys(births, steps) }
}

// ## Narrowing

pub fn narrow(kin: Family, this_year: Year) -> Solution {
  // No year that the records allow is ever ruled out.
  claim if result is :possible(ranges) { has_every_fit(ranges, kin, this_year) }

  // No range could be narrower, since the records allow both of its ends.
  claim if result is :possible(ranges) {
    fits(ranges.earliest.years, kin, this_year) and fits(ranges.latest.years, kin, this_year)
  }

  // Records are only called contradictory if they can't all be true.
  claim if result is :impossible(_) { not can_be_true(kin, this_year) }
  claim if result is :impossible(steps) { is_impossible_loop(steps, kin, this_year) }

  limits.solve(limits_of(kin, this_year))
}

pub fn is_consistent(kin: Family, this_year: Year) -> Bool {
  claim result == can_be_true(kin, this_year)

  narrow(kin, this_year) is :possible(_)
}

pub fn limits_of(kin: Family, this_year: Year) -> List<Limit> {
  claim every births: Years { limits.obeys(births, result) == fits(births, kin, this_year) }
  claim every limit in result { follows_from_its_records(limit, kin, this_year) }
  claim if kin.has_all_it_links() {
    every limit in result { needs_only_its_ends(limit, kin, this_year) }
  }

  claim every id, person in kin.people {
    if person.birth.latest is some(year) {
      any it in result { it.from == year_zero and it.to == id and it.gap == year }
    }
  }

  var found = List<Limit>()
  for id, person in kin.people { found.append(limits_of_person(id, person, this_year)) }
  for link in kin.links {
    found.append(limits_of_link(link, kin.death_year(link.parent)))
  }

  found
}

// The limit follows from records about the people at its ends, and about the dead.
pub spec fn needs_only_its_ends(limit: Limit, kin: Family, this_year: Year) -> Bool {
  every ids: Set<PersonId> {
    if every id, _ in kin.people {
      if id == limit.from or id == limit.to or kin.is_dead(id) { ids.has(id) }
    } {
      every births: Years {
        if fits_among(births, kin, ids, this_year) { limit.allows(births) }
      }
    }
  }
}

fn limits_of_person(id: PersonId, person: Person, this_year: Year) -> List<Limit> {
  var found: List<Limit> = [born_by(id, this_year, [])]
  if person.birth.earliest is some(earliest) {
    found.push(Limit { from: id, to: year_zero, gap: -earliest, records: [:birth(id)] })
  }

  if person.birth.latest is some(latest) { found.push(born_by(id, latest, [:birth(id)])) }
  if person.death_year() is some(died) { found.push(born_by(id, died, [:death(id)])) }
  found
}

fn limits_of_link(link: Link, parents_death: Year?) -> List<Limit> {
  (parent, child) = (link.parent, link.child)
  record = Record.link(parent, child)
  var found: List<Limit> = [
    Limit { from: parent, to: child, gap: oldest_parent, records: [record] },
    Limit { from: child, to: parent, gap: -youngest_parent, records: [record] },
  ]

  if parents_death is some(died) {
    found.push(born_by(child, died + years_after_death, [:death(parent), record]))
  }

  found
}

fn born_by(id: PersonId, year: Int, take records: List<Record>) -> Limit {
  Limit { from: year_zero, to: id, gap: year, records }
}

// ## One person's years

pub fn span_of(ranges: Ranges, id: PersonId, this_year: Year) -> Span {
  (earliest, latest) = (ranges.earliest.years.at(id), ranges.latest.years.at(id))
  if earliest > -far / 2 { return Span { earliest, latest } }
  if latest < this_year { Span { latest } } else { Span {} }
}
