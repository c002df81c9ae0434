// Finds every record that may make someone look older than they are. A review names each record in
// just one contradiction, so one that it leaves undisputed may still be contradicted.
import ../share/ages { oldest_parent, years_after_death, youngest_parent }
import ./family { Family, Link, PersonId, Record, Year }
import ./limits { AnyYear, Years }

// The records that still hold if each disagreement is settled in favor of the later birth.
pub fn uncontested(kin: Family, this_year: Year) -> Family {
  floors = floors_of(kin, this_year)
  late_children = kin.links.filter(link => {
    kin.death_year(link.parent) is some(died) and floors.at(link.child) > died + years_after_death
  })

  died_too_soon = Set.of(late_children.map(link => link.parent))
  kin.keeping(record => match record {
    :birth(id) => floors.at(id) <= (kin.people[id].birth.latest else this_year)
    :death(id) => floors.at(id) <= (kin.death_year(id) else this_year) and not died_too_soon.has(id)
    :link(parent, child) => floors.at(parent) + youngest_parent <= floors.at(child)
  })
}

// A person's floor is the latest year that any line of records says they weren't born before. It
// stops at this year, so that a loop of parents can't raise it forever.
fn floors_of(kin: Family, this_year: Year) -> Years {
  var floors = Years { by_id: Map(), otherwise: 0 }
  for id, person in kin.people {
    if person.birth.earliest is some(year) { floors.by_id[id] = min(year, this_year) }
  }

  while not kin.links.all(link => is_settled(floors, link, this_year)) {
    for link in kin.links {
      raise(edit floors, link.child, min(floors.at(link.parent) + youngest_parent, this_year))
      raise(edit floors, link.parent, floors.at(link.child) - oldest_parent)
    }
  }

  floors
}

fn is_settled(floors: Years, link: Link, this_year: Year) -> Bool {
  (parent, child) = (floors.at(link.parent), floors.at(link.child))
  min(parent + youngest_parent, this_year) <= child <= parent + oldest_parent
}

fn raise(edit floors: Years, id: PersonId, year: Int) {
  if year > floors.at(id) { floors.by_id[id] = AnyYear(year) }
}
