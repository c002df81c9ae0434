// States who may be shown to the public, and who has to be. None of this runs. The claims in
// privacy.stet, exhibit.stet and access.stet hold the code to it.
import ./births { fits, fits_among }
import ./doubts
import ./family { Family, PersonId, Year }
import ./limits { Years }
import ./retractions { is_taken_back }

// This is the brief's rule: a death is recorded, or every birth year that the records allow is over
// a century ago.
pub spec fn is_safe(kin: Family, id: PersonId, this_year: Year) -> Bool {
  kin.people.get(id) is some(person)
    and (person.death is not none or every years: Years {
      if fits(years, kin, this_year) { this_year - years.at(id) > 100 }
    })
}

// The same, by just the records about `ids`.
pub spec fn is_safe_among(kin: Family, ids: Set<PersonId>, id: PersonId, this_year: Year) -> Bool {
  kin.people.get(id) is some(person)
    and (person.death is not none or every years: Years {
      if fits_among(years, kin, ids, this_year) { this_year - years.at(id) > 100 }
    })
}

// `is_safe` holds of anyone while records contradict each other, but these two don't. Someone has
// to be cleared by records that could all be true and that no others make too early, unless their
// own birth and their death each clear them.
pub spec fn is_surely_safe(kin: Family, id: PersonId, this_year: Year) -> Bool {
  kin.people.get(id) is some(person)
    and ((person.death is not none and this_year - (person.birth.latest else this_year) > 100)
      or any part: Family {
        doubts.stands_in(part, kin, this_year) and is_safe(part, id, this_year)
      })
}

// This is the harm to avoid: their own birth or their relatives' puts theirs within the century.
pub spec fn is_down_as_living(kin: Family, id: PersonId, this_year: Year) -> Bool {
  kin.people.get(id) is some(person)
    and person.death is none
    and (this_year - (person.birth.earliest else 0) <= 100
      or births.is_put_after(kin, id, this_year - 101, this_year))
}

// The current records clear this person without those of anyone who has been taken back.
pub spec fn is_safe_without_the_taken_back(
  released: Family,
  working: Family,
  id: PersonId,
  this_year: Year,
) -> Bool {
  if births.can_be_true(working, this_year) {
    any ids: Set<PersonId> {
      is_safe_among(working, ids, id, this_year)
        and every other in ids { not is_taken_back(released, working, other, this_year) }
    }
  }
}

// To hide everyone would be safe too. So this is who has to be shown: someone whose own birth or
// death clears them, in the release and in current records that agree, and who isn't taken back.
pub spec fn must_be_shown(
  released: Family,
  working: Family,
  id: PersonId,
  this_year: Year,
) -> Bool {
  births.can_be_true(working, this_year)
    and is_plainly_safe(released, id, this_year)
    and is_plainly_safe(working, id, this_year)
    and not is_taken_back(released, working, id, this_year)
}

pub spec fn is_plainly_safe(kin: Family, id: PersonId, this_year: Year) -> Bool {
  kin.people.get(id) is some(person)
    and (person.death is not none or (person.birth.latest is some(year) and this_year - year > 100))
}
