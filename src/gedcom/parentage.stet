// Reads FAM records as parent links. Each person's id is the number of their INDI's line.
import ../family { Family, Link, PersonId }
import ../links
import ./lines { Document, Line }
import ./marks
import ./report { Report }
import ./sources

// GEDCOM has no source for one parent's link. So this tag of ours goes under a CHIL, points to a
// parent, and has a SOUR under it.
pub const parent_tag = "_PARENT"

pub fn add_links(edit kin: Family, document: Document, edit log: Report) {
  claim identical(kin.people, old kin.people)

  marked = marks.find(document, edit log)

  // The lines of a FAM and of an INDI that's its CHIL.
  var listed = Set<(Int, Int)>()
  for household in document.records {
    if household.tag != "FAM" { continue }
    log.mark_read(household)
    parents = household.all(["HUSB", "WIFE"])
    for line in parents { log.mark_read(line) }
    for line in household.all(["CHIL"]) {
      log.mark_read(line)
      child = document.follow(line, "INDI")
      if child is some(record) { listed.add((household.number, record.number)) }
      log.person = name_in(kin, child)
      for role in parents {
        parent = document.follow(role, "INDI")
        if child is some(record) and marked.against(household, parent, record) is some(mark) {
          log.warn(mark.line, "The link to {name_in(kin, parent)} was left out, since {mark.why}.")
        } else {
          add_link(edit kin, role, line, document, edit log)
        }
      }
    }
  }

  for record in document.records {
    if record.tag != "INDI" { continue }
    log.person = name_in(kin, record)
    for line in record.all(["FAMS", "FAMC"]) {
      log.mark_read(line)
      is_listed = document.follow(line, "FAM") is some(household)
        and listed.has((household.number, record.number))
      if line.tag == "FAMC" and not is_listed {
        log.warn(line, "This FAMC made no link, since no such FAM has them as a CHIL.")
      }
    }
  }
}

fn name_in(kin: Family, record: read Line?) -> Text {
  if record is some(found) { kin.people[PersonId(found.number)].name } else { "Unknown" }
}

// `role` is a HUSB or a WIFE, and `line` is a CHIL.
fn add_link(edit kin: Family, role: Line, line: Line, document: Document, edit log: Report) {
  parent = document.follow(role, "INDI") else return log.warn(
    role,
    "The link to a {role.tag} was left out, since they aren't in the file.",
  )
  left_out = "The link to {name_in(kin, parent)} was left out"
  child = document.follow(line, "INDI")
    else return log.warn(line, "{left_out}, since this CHIL isn't in the file.")
  cited = line.all([parent_tag]).filter(it => document.follow(it, "INDI")?.number == parent.number)
  for it in cited { log.mark_read(it) }
  source = sources.source_of(cited, document, edit log)
  link = Link { parent: PersonId(parent.number), child: PersonId(child.number), source }
  links.add(edit kin, link) catch refusal { log.warn(line, "{left_out}. {refusal.message}") }
}
