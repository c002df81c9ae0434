// Makes the parent links that a file's FAMs offer, and warns of each that it leaves out.
import ../family { Family, Link, PersonId }
import ../links
import ./fams { Fams, Offer }
import ./lines { Document }
import ./report { Report }
import ./sources

// GEDCOM has no source for one parent's link. So this tag of ours goes under a CHIL, points to a
// parent, and has a SOUR under it.
pub const parent_tag = "_PARENT"

pub fn add_links(edit kin: Family, document: Document, edit log: Report) {
  claim identical(kin.people, old kin.people)

  found = fams.read(document, edit log)
  for offer in found.offers {
    log.person = name_in(kin, offer.child.id())
    if found.mark_against(offer) is some(mark) {
      log.warn(mark.line, "{left_out(kin, offer)}, since {mark.why}.")
    } else {
      add_link(edit kin, offer, document, edit log)
    }
  }

  warn_of_lone_famcs(kin, found, document, edit log)
}

fn add_link(edit kin: Family, offer: Offer, document: Document, edit log: Report) {
  (role, listing) = (offer.parent.line, offer.child.line)
  parent = offer.parent.id() else return log.warn(
    role,
    "The link to a {role.tag} was left out, since they aren't in the file.",
  )
  child = offer.child.id()
    else return log.warn(listing, "{left_out(kin, offer)}, since this CHIL isn't in the file.")
  cited =
    listing.all([parent_tag]).filter(it => document.follow(it, "INDI").map(fams.id_of) == parent)
  for it in cited { log.mark_read(it) }
  link = Link { parent, child, source: sources.source_of(cited, document, edit log) }
  links.add(edit kin, link) catch refusal {
    log.warn(listing, "{left_out(kin, offer)}. {refusal.message}")
  }
}

// Only a FAM's own lines make links. A person's FAMC and FAMS just point back to it.
fn warn_of_lone_famcs(kin: Family, found: Fams, document: Document, edit log: Report) {
  for record in document.records {
    if record.tag != "INDI" { continue }
    id = fams.id_of(record)
    log.person = name_in(kin, id)
    for line in record.all(["FAMS", "FAMC"]) {
      log.mark_read(line)
      is_listed = document.follow(line, "FAM") is some(fam) and found.has_child(fam, id)
      if line.tag == "FAMC" and not is_listed {
        log.warn(line, "This FAMC made no link, since no such FAM has them as a CHIL.")
      }
    }
  }
}

fn left_out(kin: Family, offer: Offer) -> Text {
  "The link to {name_in(kin, offer.parent.id())} was left out"
}

fn name_in(kin: Family, id: PersonId?) -> Text {
  if id is some(known) { kin.people[known].name } else { "Unknown" }
}
