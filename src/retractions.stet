// What the team has taken back since a release. Visitors lose it at once, and only get what has
// replaced it with the next release.
import ./family { Family, Person, PersonId, Year }
import ./tree { Heading }

// ## What the rules say

// This entry in the release may be of someone else than the current records now have.
pub spec fn is_taken_back(released: Family, working: Family, id: PersonId, this_year: Year) -> Bool {
  released.people.get(id) is some(was)
    and not (working.people.get(id) is some(now)
      and now.name == was.name
      and if has_only_a_recent_death(was, this_year) {
        now.birth.earliest == was.birth.earliest
          and now.birth.latest == was.birth.latest
          and now.death is some(death)
          and death.year == was.death?.year
          and every link in released.links {
            if link.child == id { working.has_record(:link(link.parent, id)) }
          }
      })
}

spec fn has_only_a_recent_death(person: Person, this_year: Year) -> Bool {
  person.death is some(death)
    and (if person.birth.latest is some(year) { this_year - year <= 100 })
    and (if death.year is some(year) { this_year - year <= 100 })
}

pub spec fn is_heading_left(shown: Heading, released: Heading, working: Heading) -> Bool {
  is_left(shown.title, released.title, working.title, "A family tree")
    and is_left(shown.district, released.district, working.district, "")
    and is_left(shown.introduction, released.introduction, working.introduction, "")
}

pub spec fn is_left(shown: Str, released: Str, current: Str, stand_in: Str) -> Bool {
  if released == current { shown == released } else { shown == stand_in }
}
