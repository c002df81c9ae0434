// Decides who is safe to show to the public, by the rules in safety.stet.
import ./births { fits, fits_among }
import ./calendar { is_long_ago }
import ./contradictions { Review }
import ./doubts
import ./family { Family, Person, PersonId, Year }
import ./limits { Years, year_zero }
import ./retractions { is_taken_back }
import ./safety {
  is_down_as_living, is_plainly_safe, is_safe, is_safe_among, is_safe_without_the_taken_back,
  is_surely_safe, must_be_shown,
}

part privacy_proofs

// What visitors may see of a release. The working copy can only take people out of it, so that a
// correction protects someone at once.
pub fn visible(released: Family, working: Family, this_year: Year) -> Family {
  claim every id, _ in result.people {
    is_safe(released, id, this_year) and is_safe(working, id, this_year)
  }

  // Nobody is cleared by a hidden relative, since the result has no record about one.
  claim every id, _ in result.people { is_safe(result, id, this_year) }

  claim every id, person in result.people { released.people.get(id) == person }
  claim every link in result.links {
    released.links.has(link) and result.people.has(link.parent) and result.people.has(link.child)
  }

  claim every link in released.links {
    if result.people.has(link.parent) and result.people.has(link.child) { result.links.has(link) }
  }

  claim every id, _ in result.people { is_surely_safe(working, id, this_year) }
  claim every id, _ in result.people { not is_down_as_living(working, id, this_year) }
  claim every id, _ in result.people {
    not is_taken_back(released, working, id, this_year)
      and is_safe_without_the_taken_back(released, working, id, this_year)
  }

  claim every id: PersonId {
    if must_be_shown(released, working, id, this_year) { result.people.has(id) }
  }

  review = contradictions.review(working, this_year)
  taken_back = retractions.taken_back(released, working, this_year)
  safe_now = public_ids(working, review, this_year, barred: taken_back)
  still_safe = released.among(safe_now)
  ids = cleared(still_safe, this_year)
  shown = still_safe.among(ids)

  proof none_may_be_living(working, review, safe_now, this_year)
  proof fewer_people_still_fit(released, still_safe, this_year)
  proof fits_among_those_kept(still_safe, ids, shown, this_year)
  shown
}

// Who is safe to show, by records that may contradict each other. Those who are `barred` are left
// out and clear nobody, but their records can still put a relative in doubt.
pub fn public_ids(
  kin: Family,
  review: Review,
  this_year: Year,
  barred: Set<PersonId> = Set(),
) -> Set<PersonId> {
  claim every id in result { not barred.has(id) }
  claim every id in result { is_safe(review.undisputed, id, this_year) }
  claim every id in result { is_safe_among(review.undisputed, result, id, this_year) }

  claim if not review.contradictions.is_empty() {
    every id in result { is_surely_safe(kin, id, this_year) }
  }

  claim if births.can_be_true(review.undisputed, this_year) {
    every id in result {
      review.undisputed.people.get(id) is some(person)
        and (person.death is not none
          or (this_year - (person.birth.earliest else 0) > 100 and not review.disputes(:birth(id))))
    }
  }

  claim if review.contradictions.is_empty() {
    every id: PersonId {
      if is_plainly_safe(review.undisputed, id, this_year) and not barred.has(id) { result.has(id) }
    }
  }

  trusted = review.undisputed.among(trusted_ids(kin, review, this_year, barred))
  prove every years: Years {
    if fits(years, review.undisputed, this_year) { fits(years, trusted, this_year) }
  }

  ids = cleared(trusted, this_year)
  prove every years: Years {
    if fits_among(years, review.undisputed, ids, this_year) {
      fits_among(years, trusted, ids, this_year)
    }
  }

  ids
}

// Those whom no contradiction puts in doubt, whether or not it has been named yet.
fn trusted_ids(
  kin: Family,
  review: Review,
  this_year: Year,
  barred: Set<PersonId>,
) -> Set<PersonId> {
  claim every id in result { not barred.has(id) }
  claim if not review.contradictions.is_empty() {
    every id in result { is_surely_safe(kin, id, this_year) }
  }

  claim if review.contradictions.is_empty() {
    every id, _ in review.undisputed.people { result.has(id) or barred.has(id) }
  }

  candidates = Set.of(review.undisputed.people.keys()).difference(barred)
  if review.contradictions.is_empty() { return candidates }
  uncontested = doubts.uncontested(kin, this_year)
  usable = uncontested.among(candidates)
  prove every years: Years {
    if fits(years, uncontested, this_year) { fits(years, usable, this_year) }
  }

  sure = cleared(usable, this_year)
  prove every id in sure { is_safe(uncontested, id, this_year) }
  candidates.filter(id => {
    (sure.has(id) or is_safe_twice(kin.people[id], this_year))
      and not is_in_doubt(review, id, this_year)
  })
}

// For this person to be living, their birth and their death would both have to be wrong.
fn is_safe_twice(person: Person, this_year: Year) -> Bool {
  person.death is not none and is_long_ago(person.birth.latest else this_year, this_year)
}

// Any of a contradiction's records may be the wrong one. So any of its people may be living, unless
// another record of their own says not.
pub fn is_in_doubt(review: Review, id: PersonId, this_year: Year) -> Bool {
  born_by = review.undisputed.people[id].birth.latest else this_year
  is_old = is_long_ago(born_by, this_year) and not review.disputes(:birth(id))
  not is_old and not review.undisputed.is_dead(id) and review.names(id)
}

// Finds the dead, and those who were born over a century ago. A latest year only passes from
// someone who is already cleared, since to be cleared by a hidden relative would give them away.
pub fn cleared(kin: Family, this_year: Year) -> Set<PersonId> {
  claim every id in result { is_safe(kin, id, this_year) }
  claim if kin.has_all_it_links() {
    every id in result { is_safe_among(kin, result, id, this_year) }
  }

  claim every id: PersonId {
    if is_plainly_safe(kin, id, this_year) { result.has(id) }
  }

  all_limits = births.limits_of(kin, this_year)
  var latest = Map<Int, Int>()
  latest[year_zero] = 0
  for pass in 0..kin.people.size + 1 {
    invariant has_the_dates(latest, if pass == 0 { [] } else { all_limits })
    invariant are_upper_bounds(latest, all_limits)
    invariant if kin.has_all_it_links() { need_nobody_hidden(latest, kin, this_year) }

    var has_changed = false
    for position, limit in all_limits {
      invariant has_the_dates(latest, all_limits[..position])
      invariant are_upper_bounds(latest, all_limits)
      invariant if kin.has_all_it_links() { need_nobody_hidden(latest, kin, this_year) }

      from = latest.get(limit.from) else continue
      if not is_long_ago(from, this_year) and not kin.is_dead(limit.from) { continue }
      if latest.get(limit.to) is some(known) and known <= from + limit.gap { continue }
      latest[limit.to] = from + limit.gap
      has_changed = true
    }

    if not has_changed { break }
  }

  Set.of(kin.people.keys().filter(id => {
    kin.is_dead(id) or (latest.get(id) is some(year) and is_long_ago(year, this_year))
  }))
}
