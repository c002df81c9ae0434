// People and families as plain values, both written out and generated.
import ../family { Birth, Death, Family, Link, Person, PersonId, Year }
import ../links { are_sound, remove_person }

pub fn undated() -> Person { Person { name: "Someone" } }
pub fn born(year: Year) -> Person { born_between(year, year) }

pub fn born_between(earliest: Year?, latest: Year?) -> Person {
  Person { ..undated(), birth: Birth { earliest, latest } }
}

pub fn dead(person: Person, year: Year? = none) -> Person {
  Person { ..person, death: Death { year } }
}

// The people's ids count from 1, and each link is a parent and then a child.
pub fn family_of(people: [Person], links: [(Int, Int)]) -> Family {
  var kin = Family {}
  for index, person in people { kin.people[PersonId(index + 1)] = person }
  for (parent, child) in links {
    kin.links.push(Link { parent: PersonId(parent), child: PersonId(child) })
  }

  kin
}

// A family's records, with each id replaced by a place in the list of people.
pub fn without_ids(kin: Family) -> (List<Person>, List<(Int?, Int?, Text)>) {
  ids = kin.people.keys()
  links = kin.links.map(
    it => (
      ids.find(it.parent).map(at => Int(at)),
      ids.find(it.child).map(at => Int(at)),
      Text(it.source),
    )
  )
  (kin.people.values(), links.sorted_by(it => (it.0 else 0, it.1 else 0)))
}

// Her texts are as awkward as any for a GEDCOM file.
pub fn mary_molly() -> Person {
  notes = "Ask ann@example.com\n\n0 TRLR\n".pad_end(999, 'x') + "é"
  Person { name: "Mary/Molly Ó Sé", second_name: "May/Moll  O'Shea", notes }
}

// ## Generated families

pub type Offset = Int where 0 <= it <= 60
pub type Pick = Int where 0 <= it <= 11

// A generated person. Their years are offsets from those of their place in the list, so that many
// families are consistent, and they straddle the year 1927.
pub data Sketch {
  earliest: Offset?,
  width: Offset?,
  is_dead: Bool,
  lifetime: Offset?,
  parents: (Pick, Pick),
}

pub fn sketched(sketches: [Sketch]) -> Family {
  count = min(sketches.size, 8)
  var people = List<Person>(), links = List<(Int, Int)>()
  for index, sketch in sketches[..count] {
    people.push(sketch.person(1825 + index * 20))
    for pick in [sketch.parents.0, sketch.parents.1] {
      // One pick in twelve makes a later person the parent, which can close a loop.
      parent = if pick == 11 { index + 1 } else { index - 1 - pick / 2 }
      link = (parent + 1, index + 1)
      if 0 <= parent < count and not links.has(link) { links.push(link) }
    }
  }

  family_of(people, links)
}

fn Sketch.person(self, base: Int) -> Person {
  start = base + (@earliest else 0)
  person = born_between(@earliest.map(_ => Year(start)), @width.map(width => Year(start + width)))
  if @is_dead {
    dead(person, @lifetime.map(years => Year(start + years * 2 - 5)))
  } else {
    person
  }
}

// ## Generated corrections

pub type Decade = Int where 180 <= it <= 202

pub type Correction =
  | birth(Pick, Decade?)
  | death(Pick, Decade?)
  | no_death(Pick)
  | link(Pick, Pick)
  | unlink(Pick)
  | removal(Pick)
  | name(Pick)
  | latest_birth(Pick, Decade?)
  | sources_and_notes(Pick)

pub fn corrected(original: Family, corrections: [Correction]) -> Family {
  var kin = copy original
  for correction in corrections[..min(corrections.size, 3)] {
    if kin.people.size > 0 { apply(edit kin, correction) }
  }

  kin
}

fn apply(edit kin: Family, correction: Correction) {
  ids = List.filled_by(12, pick => kin.people.keys()[pick % kin.people.size])
  match correction {
    :birth(pick, decade) => kin.people[ids[pick]].birth = Birth {
      earliest: year_in(decade),
      latest: year_in(decade),
    }
    :death(pick, decade) => kin.people[ids[pick]].death = Death { year: year_in(decade) }
    :no_death(pick) => kin.people[ids[pick]].death = none
    :link(parent, child) => {
      kin.links.push(Link { parent: ids[parent], child: ids[child] })
      if not are_sound(kin) { _ = kin.links.pop() }
    }
    :unlink(pick) => kin.links.retain(link => link.child != ids[pick])
    :removal(pick) => remove_person(edit kin, ids[pick])
    :name(pick) => kin.people[ids[pick]].name = "Someone else"
    :latest_birth(pick, decade) => {
      edit birth = kin.people[ids[pick]].birth
      latest = year_in(decade).map(year => max(year, birth.earliest else year))
      birth = Birth { ..birth, latest }
    }
    :sources_and_notes(pick) => {
      edit person = kin.people[ids[pick]]
      (person.notes, person.birth.source) = ("Looked over", "Census")
      if edit person.death is some(death) { death.source = "Headstone" }
      for edit link in kin.links { link.source = "School roll" }
    }
  }
}

// These years end in 7, so that 1927 is among them.
fn year_in(decade: Decade?) -> Year? { Year((try decade) * 10 + 7) }
