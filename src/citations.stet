// Puts a record into words, with its source, for the team.
import ./family { Family, Link, PersonId, Record }
import ./wording

// `person` is whom to open in order to change the record.
pub data Citation { record: Record, person: PersonId, statement: Text, source: Text }

pub fn cite(kin: Family, record: Record) -> Citation {
  match record {
    :birth(id) => {
      person = kin.people[id]
      statement = "{person.name} was {wording.birth(person.birth)}"
      Citation { record, person: id, statement, source: person.birth.source }
    }
    :death(id) => {
      person = kin.people[id]
      statement = "{person.name} {wording.death(person.death)}"
      Citation { record, person: id, statement, source: person.death?.source else "" }
    }
    :link(parent, child) => {
      statement = "{kin.people[parent].name} is a parent of {kin.people[child].name}"
      link = kin.links.first_where(it => it.parent == parent and it.child == child)
      Citation { record, person: child, statement, source: link?.source else "" }
    }
  }
}
