// Puts a record into words, with its source, for the team.
import ./contradictions { Contradiction, Trouble }
import ./family { Family, Link, PersonId, Record }
import ./wording

// `person` is whom to open in order to change the record.
pub data Citation { record: Record, person: PersonId, statement: Text, source: Text }

pub fn cite(kin: Family, record: Record) -> Citation {
  claim result.record == record

  match record {
    :birth(id) => {
      person = kin.people[id]
      statement = "{person.name} was {wording.birth(person.birth)}"
      Citation { record, person: id, statement, source: person.birth.source }
    }
    :death(id) => {
      person = kin.people[id]
      statement = "{person.name} {wording.death(person.death)}"
      Citation { record, person: id, statement, source: person.death?.source else "" }
    }
    :link(parent, child) => {
      statement = "{kin.people[parent].name} is a parent of {kin.people[child].name}"
      link = kin.links.first_where(it => it.parent == parent and it.child == child)
      Citation { record, person: child, statement, source: link?.source else "" }
    }
  }
}

// A contradiction: what would follow from its records, those records, and whom they're about.
pub data Dispute { conclusion: Text, citations: List<Citation>, people: List<PersonId> }

pub fn dispute(kin: Family, found: Contradiction) -> Dispute {
  claim result.citations.map(it => it.record) == found.records

  Dispute {
    conclusion: conclusion(kin, found.trouble),
    citations: found.records.map(record => cite(kin, record)),
    people: found.records.flat_map(record => record.people()),
  }
}

fn conclusion(kin: Family, trouble: Trouble) -> Text {
  match trouble {
    :no_year(id, earliest, latest) =>
      "{name_of(kin, id)} would be born by {latest}, yet not before {earliest}"
    :not_born_yet(id, earliest) => "{name_of(kin, id)} couldn't be born until {earliest}"
    :own_ancestor(id) => "{name_of(kin, id)} would be their own ancestor"
    :uneven_generations => "These links make a parent too young on one line, or too old on another"
  }
}

fn name_of(kin: Family, id: Int) -> Text { kin.people[PersonId(id)].name }
