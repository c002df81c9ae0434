// The lemmas and loop invariants that prove privacy.stet's claims. None of this runs.
part of privacy

// `ids` are as `public_ids` gives them.
proof fn none_may_be_living(kin: Family, review: Review, ids: Set<PersonId>, this_year: Year) {
  require contradictions.only_lacks_disputed(review.undisputed, kin, review.contradictions)
  require if review.contradictions.is_empty() {
    births.can_be_true(kin, this_year) and every id in ids { is_safe(kin, id, this_year) }
  } else {
    every id in ids { is_surely_safe(kin, id, this_year) }
  }

  require every id in ids {
    review.undisputed.people.get(id) is some(person)
      and (person.death is not none
        or (this_year - (person.birth.earliest else 0) > 100 and not review.disputes(:birth(id))))
  }

  claim every id in ids { is_surely_safe(kin, id, this_year) }
  claim every id in ids { not is_down_as_living(kin, id, this_year) }

  // Records that agree are themselves the part that `is_surely_safe` asks for.
  prove if review.contradictions.is_empty() { doubts.stands_in(kin, kin, this_year) }
}

// `fewer` has some of `whole`'s people, and some of the links between them.
spec fn is_cut_from(fewer: Family, whole: Family) -> Bool {
  fewer.has_all_it_links()
    and every id, person in fewer.people { whole.people.get(id) == person }
    and every link in fewer.links { whole.links.has(link) }
}

proof fn fewer_people_still_fit(whole: Family, fewer: Family, this_year: Year) {
  require is_cut_from(fewer, whole)
  claim every years: Years {
    if fits(years, whole, this_year) { fits(years, fewer, this_year) }
  }
}

proof fn fits_among_those_kept(whole: Family, ids: Set<PersonId>, kept: Family, this_year: Year) {
  require every id in ids { kept.people.get(id) == whole.people.get(id) }
  require every link in whole.links {
    if ids.has(link.parent) and ids.has(link.child) { kept.links.has(link) }
  }

  claim every years: Years {
    if fits(years, kept, this_year) { fits_among(years, whole, ids, this_year) }
  }
}

// ## What `cleared` knows as it goes

spec fn are_upper_bounds(latest: Map<Int, Int>, all_limits: [limits.Limit]) -> Bool {
  every years: Years {
    if limits.obeys(years, all_limits) {
      every id, year in latest { years.at(id) <= year }
    }
  }
}

// Each of these limits that's a fixed date has been taken into `latest`.
spec fn has_the_dates(latest: Map<Int, Int>, applied: [limits.Limit]) -> Bool {
  latest.get(year_zero) is some(zero) and zero <= 0 and every limit in applied {
    if limit.from == year_zero { latest.get(limit.to) is some(year) and year <= limit.gap }
  }
}

// The latest years of those who are cleared so far follow from the records about them alone.
spec fn need_nobody_hidden(latest: Map<Int, Int>, kin: Family, this_year: Year) -> Bool {
  every ids: Set<PersonId> {
    every years: Years {
      if fits_among(years, kin, ids, this_year) and every id, _ in kin.people {
        if is_cleared(latest, kin, id, this_year) { ids.has(id) }
      } {
        every id, year in latest {
          if is_cleared(latest, kin, id, this_year) { years.at(id) <= year }
        }
      }
    }
  }
}

spec fn is_cleared(latest: Map<Int, Int>, kin: Family, id: Int, this_year: Year) -> Bool {
  kin.is_dead(id) or (latest.get(id) is some(year) and this_year - year > 100)
}
