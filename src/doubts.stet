// Finds every record that may make someone look older than they are. A review names each record in
// just one contradiction, so one that it leaves undisputed may still be contradicted.
import ../share/ages { oldest_parent, years_after_death, youngest_parent }
import ./births
import ./family { Family, Link, PersonId, Year }
import ./limits { AnyYear, Years, year_zero }

// Leaves out each birth and death that other records make too early, and each link that they
// contradict. A birth that they make too late stays, since that person is old either way.
pub fn uncontested(kin: Family, this_year: Year) -> Family {
  (floors, ceilings) = (floors_of(kin, this_year), ceilings_of(kin, this_year))
  late_children = kin.links.filter(link => is_past_death(kin, link.parent, floors.at(link.child)))
  died_too_soon = Set.of(late_children.map(link => link.parent))
  kin.keeping(record => match record {
    :birth(id) => floors.at(id) <= (kin.people[id].birth.latest else this_year)
    :death(id) => floors.at(id) <= (kin.death_year(id) else this_year) and not died_too_soon.has(id)
    :link(parent, child) => {
      floors.at(parent) + youngest_parent <= ceilings.at(child)
        and floors.at(child) <= ceilings.at(parent) + oldest_parent
        and not is_past_death(kin, parent, floors.at(child))
    }
  })
}

fn is_past_death(kin: Family, parent: PersonId, child_born: Int) -> Bool {
  kin.death_year(parent) is some(died) and child_born > died + years_after_death
}

// A person's floor is the latest year that any line of records says they weren't born before. It
// stops at this year, so that a loop of parents can't raise it forever.
fn floors_of(kin: Family, this_year: Year) -> Years {
  var floors = Years { by_id: Map(), otherwise: 0 }
  for id, person in kin.people {
    if person.birth.earliest is some(year) { floors.by_id[id] = min(year, this_year) }
  }

  while not kin.links.all(link => is_settled(floors, link, this_year)) {
    for link in kin.links {
      raise(edit floors, link.child, min(floors.at(link.parent) + youngest_parent, this_year))
      raise(edit floors, link.parent, floors.at(link.child) - oldest_parent)
    }
  }

  floors
}

fn is_settled(floors: Years, link: Link, this_year: Year) -> Bool {
  (parent, child) = (floors.at(link.parent), floors.at(link.child))
  min(parent + youngest_parent, this_year) <= child <= parent + oldest_parent
}

fn raise(edit floors: Years, id: PersonId, year: Int) {
  if year > floors.at(id) { floors.by_id[id] = AnyYear(year) }
}

// A person's ceiling is the earliest year that any line of records says they were born by. It stops
// at the year 0.
fn ceilings_of(kin: Family, this_year: Year) -> Years {
  all_limits = births.limits_of(kin, this_year)
  var ceilings = Years { by_id: Map(), otherwise: this_year }, has_changed = true
  ceilings.by_id[year_zero] = 0
  while has_changed {
    has_changed = false
    for limit in all_limits {
      year = max(ceilings.at(limit.from) + limit.gap, 0)
      if year >= ceilings.at(limit.to) { continue }
      ceilings.by_id[limit.to] = AnyYear(year)
      has_changed = true
    }
  }

  ceilings
}
