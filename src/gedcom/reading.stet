// Reads a GEDCOM file as a family.
import calls
import ../family { Family, Year }
import ../tree { max_people }
import ./fams
import ./individuals
import ./lines
import ./parentage
import ./report { Report, Skipped, Warning }

// Each person's id is the number of their INDI's line.
pub data Reading { kin: Family, warnings: List<Warning>, skipped: List<Skipped> }

pub fn read(bytes: [u8], this_year: Year) -> Reading {
  claim if succeeds { 1 <= result.kin.people.size <= 1_000 }
  claim if succeeds {
    every _, person in result.kin.people { individuals.has_no_year_after(person, this_year) }
  }

  document = lines.parse(bytes)
  var kin = Family {}, log = Report()
  for record in document.records {
    if record.tag != "INDI" { continue }
    if kin.people.size == max_people {
      fail calls.invalid(
        "This file has over {max_people.with_commas()} people, which is more than a tree holds. The first too many is on line {record.number}."
      )
    }

    kin.people[fams.id_of(record)] = individuals.person_of(record, document, this_year, edit log)
  }

  if kin.people.size == 0 { fail calls.invalid("This file has no people in it.") }
  parentage.add_links(edit kin, document, edit log)
  Reading { kin, warnings: log.warnings_by_line(), skipped: log.skipped(document) }
}
