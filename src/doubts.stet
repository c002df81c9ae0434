// Finds every record that may make someone look older than they are. A review names each record in
// just one contradiction, so one that it leaves undisputed may still be contradicted.
import ../share/ages { oldest_parent, years_after_death, youngest_parent }
import ./births { can_be_true, fits, is_born_by, is_put_after }
import ./family { Family, Link, PersonId, Year }
import ./limits { AnyYear, Years, year_zero }

// `part` could all be true, and no records of `whole` put a birth later than it allows.
pub spec fn stands_in(part: Family, whole: Family, this_year: Year) -> Bool {
  part.is_part_of(whole) and can_be_true(part, this_year) and every id: PersonId {
    every year: Int {
      if is_born_by(part, id, year, this_year) { not is_put_after(whole, id, year, this_year) }
    }
  }
}

// Leaves out each birth and death that other records make too early, and each link that they
// contradict. A birth that they make too late stays, since that person is old either way.
pub fn uncontested(kin: Family, this_year: Year) -> Family {
  claim stands_in(result, kin, this_year)

  (floors, ceilings) = (floors_of(kin, this_year), ceilings_of(kin, this_year))
  late_children = kin.links.filter(link => is_past_death(kin, link.parent, floors.at(link.child)))
  died_too_soon = Set.of(late_children.map(link => link.parent))
  kept = kin.keeping(record => match record {
    :birth(id) => {
      birth = kin.people[id].birth
      (birth.earliest else 0) <= floors.at(id) <= (birth.latest else this_year)
    }
    :death(id) => floors.at(id) <= (kin.death_year(id) else this_year) and not died_too_soon.has(id)
    :link(parent, child) => {
      floors.at(parent) + youngest_parent <= ceilings.at(child)
        and floors.at(child) <= ceilings.at(parent) + oldest_parent
        and not is_past_death(kin, parent, floors.at(child))
    }
  })

  prove fits(floors, kept, this_year)
  proof nothing_passes_a_floor(floors, kin, this_year)
  kept
}

fn is_past_death(kin: Family, parent: PersonId, child_born: Int) -> Bool {
  kin.death_year(parent) is some(died) and child_born > died + years_after_death
}

// A person's floor is the latest year that any line of records says they weren't born before. It
// stops at this year, so that a loop of parents can't raise it forever.
fn floors_of(kin: Family, this_year: Year) -> Years {
  claim are_floors(result, kin, this_year)

  var floors = Years { by_id: Map(), otherwise: 0 }
  for id, person in kin.people {
    if person.birth.earliest is some(year) { floors.by_id[id] = min(year, this_year) }
  }

  while not kin.links.all(link => is_settled(floors, link, this_year)) {
    invariant meet_own_births(floors, kin, this_year)

    for link in kin.links {
      invariant meet_own_births(floors, kin, this_year)

      raise(edit floors, link.child, min(floors.at(link.parent) + youngest_parent, this_year))
      raise(edit floors, link.parent, floors.at(link.child) - oldest_parent)
    }
  }

  floors
}

fn is_settled(floors: Years, link: Link, this_year: Year) -> Bool {
  (parent, child) = (floors.at(link.parent), floors.at(link.child))
  min(parent + youngest_parent, this_year) <= child <= parent + oldest_parent
}

fn raise(edit floors: Years, id: PersonId, year: Int) {
  if year > floors.at(id) { floors.by_id[id] = AnyYear(year) }
}

// A person's ceiling is the earliest year that any line of records says they were born by. It stops
// at the year 0.
fn ceilings_of(kin: Family, this_year: Year) -> Years {
  claim every id: Int { result.at(id) <= this_year }

  all_limits = births.limits_of(kin, this_year)
  var ceilings = Years { by_id: Map(), otherwise: this_year }, has_changed = true
  ceilings.by_id[year_zero] = 0
  while has_changed {
    has_changed = false
    for limit in all_limits {
      year = max(ceilings.at(limit.from) + limit.gap, 0)
      if year >= ceilings.at(limit.to) { continue }
      ceilings.by_id[limit.to] = AnyYear(year)
      has_changed = true
    }
  }

  ceilings
}

// ## Why no records put a birth after its floor

spec fn meet_own_births(floors: Years, kin: Family, this_year: Year) -> Bool {
  floors.at(year_zero) == 0
    and every id: Int { 0 <= floors.at(id) <= this_year }
    and every id, person in kin.people {
      if person.birth.earliest is some(year) { floors.at(id) >= min(year, this_year) }
    }
}

spec fn are_floors(floors: Years, kin: Family, this_year: Year) -> Bool {
  meet_own_births(floors, kin, this_year)
    and every link in kin.links { is_settled(floors, link, this_year) }
}

proof fn nothing_passes_a_floor(floors: Years, kin: Family, this_year: Year) {
  require are_floors(floors, kin, this_year)
  claim every id: PersonId {
    every year: Int {
      if year >= floors.at(id) { not is_put_after(kin, id, year, this_year) }
    }
  }

  prove every part: Family {
    every years: Years {
      if part.is_part_of(kin) and part.has_all_it_links() and fits(years, part, this_year) {
        fits_under(floors, part, this_year)
      }
    }
  } by {
    lowering_keeps_a_fit(years, floors, part, kin, this_year)
  }
}

spec fn fits_under(floors: Years, part: Family, this_year: Year) -> Bool {
  any years: Years {
    fits(years, part, this_year) and every id: Int { years.at(id) <= floors.at(id) }
  }
}

// Years that fit some of the records still do if each is lowered to its floor.
proof fn lowering_keeps_a_fit(
  years: Years,
  floors: Years,
  part: Family,
  kin: Family,
  this_year: Year,
) {
  require are_floors(floors, kin, this_year)
  require part.is_part_of(kin) and part.has_all_it_links() and fits(years, part, this_year)
  claim fits_under(floors, part, this_year)

  prove fits(lowered(years, floors, part), part, this_year)
}

fn lowered(years: Years, floors: Years, part: Family) -> Years {
  claim never panics
  claim every id, _ in part.people { result.at(id) == min(years.at(id), floors.at(id)) }
  claim every id: Int { result.at(id) <= max(floors.at(id), 0) }
  claim result.at(year_zero) == 0

  by_id = Map.of(part.people.keys(), id => (Int(id), AnyYear(min(years.at(id), floors.at(id)))))
  Years { by_id, otherwise: 0 }
}
