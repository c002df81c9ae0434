// Finds the lines that say a child wasn't born to a parent. Such a link would date the child by
// that parent, which could make someone public who may be living.
import ./lines { Document, Line }
import ./report { Report }

// `why` is for a warning, and follows "since".
pub data Mark { line: read Line, why: Text }

// What one FAM's marks say of one child. `on_fam` is against both of its parents, and each of
// `on_roles` is against whoever is its HUSB or its WIFE.
pub data Marks { on_fam: Mark?, on_roles: List<(Str, Mark)> }

// Other programs' tags for how a child is related to one parent.
const relations: [(Str, Str)] = [("HUSB", "_FREL"), ("WIFE", "_MREL")]

// `listings` are the FAM's CHIL lines that point to this child.
pub fn find(
  fam: Line,
  child: Line,
  listings: [read Line],
  document: Document,
  edit log: Report,
) -> Marks {
  from child, listings

  pointers = under([child], "FAMC").filter(it => document.follow(it, "FAM")?.number == fam.number)
  entries = listings + pointers
  pedigrees = read_under(entries, "PEDI", edit log)
  status = saying_other(read_under(pointers, "STAT", edit log), ["proven"])
  adoption = adoption_by(fam, child, pedigrees, document, edit log)
  var on_roles = List<(Str, Mark)>()
  for (role, tag) in relations {
    stated = read_under(entries, tag, edit log)
    mark = saying_other(stated, ["natural", "birth", "biological"]) else continue
    on_roles.push((role, mark))
  }

  Marks { on_fam: saying_other(pedigrees, ["birth"]) else status else adoption, on_roles }
}

// An ADOP that points to no FAM may be about any that the child isn't said to be born into.
fn adoption_by(
  fam: Line,
  child: Line,
  pedigrees: [read Line],
  document: Document,
  edit log: Report,
) -> Mark? {
  from child

  var found: Mark? = none
  for line in read_under([child], "ADOP", edit log) {
    adopters =
      read_under([line], "FAMC", edit log).filter_map(it => document.follow(it, "FAM")?.number)
    if adopters.has(fam.number) {
      found = Mark { line, why: "an ADOP says that this FAM adopted them" }
    } else if found is none and adopters.is_empty() and not pedigrees.any(it => it.says("birth")) {
      found = Mark { line, why: "an ADOP doesn't say which FAM adopted them" }
    }
  }

  found
}

// The first of these lines that says none of the words.
fn saying_other(stated: [read Line], words: [Str]) -> Mark? {
  from stated

  line = try stated.first_where(it => not words.any(word => it.says(word)))
  Mark { line, why: "the {line.tag} is {report.quoted(line)}" }
}

// Unlike other tags, these are read in either case, since it's unsafe to skip one.
fn under(above: [read Line], tag: Str) -> List<read Line> {
  from above

  var found = List<read Line>()
  for owner in above {
    for line in owner.under {
      if line.tag.equals_no_case_ascii(tag) { found.push(line) }
    }
  }

  found
}

fn read_under(above: [read Line], tag: Str, edit log: Report) -> List<read Line> {
  from above

  found = under(above, tag)
  for line in found { log.mark_read(line) }
  found
}
