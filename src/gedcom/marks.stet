// Finds the lines that say a child wasn't born to a parent. Such a link would date the child by
// that parent, which could make someone public who may be living.
import ./lines { Document, Line }
import ./report { Report }

// `why` is for a warning, and follows "since".
pub data Mark { line: read Line, why: Text }

// Each key has the line numbers of two records, and the second is the child's. A mark is kept by
// whom it's about, so that a repeated CHIL or FAM can't make the link after all.
pub type Marks { by_household: Map<(Int, Int), Mark>, by_parent: Map<(Int, Int), Mark> }

pub fn Marks.against(self, household: Line, parent: read Line?, child: Line) -> read Mark? {
  from self

  if @by_household.get((household.number, child.number)) is some(mark) { return mark }
  @by_parent.get(((try parent).number, child.number))
}

// Other programs' tags for how a child is related to one parent.
const relations: [(Str, Str)] = [("HUSB", "_FREL"), ("WIFE", "_MREL")]

pub fn find(document: Document, edit log: Report) -> Marks {
  from document

  var marks = Marks { by_household: Map(), by_parent: Map() }
  for household in document.records {
    if household.tag != "FAM" { continue }
    parents = household.all(["HUSB", "WIFE"])
    for _, listings in listings_by_child(household, document) {
      child = document.follow(listings[0], "INDI") else never
      pointers =
        under([child], "FAMC").filter(it => document.follow(it, "FAM")?.number == household.number)
      entries = listings + pointers
      pedigrees = read_under(entries, "PEDI", edit log)
      status = saying_other(read_under(pointers, "STAT", edit log), ["proven"])
      adoption = adoption_by(household, child, pedigrees, document, edit log)
      if (saying_other(pedigrees, ["birth"]) else status else adoption) is some(mark) {
        marks.by_household[(household.number, child.number)] = mark
      }

      for (role, tag) in relations {
        stated = read_under(entries, tag, edit log)
        mark = saying_other(stated, ["natural", "birth", "biological"]) else continue
        for line in parents {
          if line.tag == role and document.follow(line, "INDI") is some(parent) {
            marks.by_parent[(parent.number, child.number)] = mark
          }
        }
      }
    }
  }

  marks
}

// A FAM's CHIL lines, by the line of the INDI that they point to.
fn listings_by_child(household: Line, document: Document) -> Map<Int, List<read Line>> {
  from household

  var listings = Map<Int, List<read Line>>()
  for line in household.all(["CHIL"]) {
    child = document.follow(line, "INDI") else continue
    listings.get_or_insert(child.number, []).push(line)
  }

  listings
}

// An ADOP that points to no FAM may be about any that the child isn't said to be born into.
fn adoption_by(
  household: Line,
  child: Line,
  pedigrees: [read Line],
  document: Document,
  edit log: Report,
) -> Mark? {
  from child

  var found: Mark? = none
  for line in read_under([child], "ADOP", edit log) {
    adopters =
      read_under([line], "FAMC", edit log).filter_map(it => document.follow(it, "FAM")?.number)
    if adopters.has(household.number) {
      found = Mark { line, why: "an ADOP says that this FAM adopted them" }
    } else if found is none and adopters.is_empty() and not pedigrees.any(it => it.says("birth")) {
      found = Mark { line, why: "an ADOP doesn't say which FAM adopted them" }
    }
  }

  found
}

// The first of these lines that says none of the words.
fn saying_other(stated: [read Line], words: [Str]) -> Mark? {
  from stated

  line = try stated.first_where(it => not words.any(word => it.says(word)))
  Mark { line, why: "the {line.tag} is {report.quoted(line)}" }
}

// Unlike other tags, these are read in either case, since it's unsafe to skip one.
fn under(above: [read Line], tag: Str) -> List<read Line> {
  from above

  var found = List<read Line>()
  for owner in above {
    for line in owner.under {
      if line.tag.equals_no_case_ascii(tag) { found.push(line) }
    }
  }

  found
}

fn read_under(above: [read Line], tag: Str, edit log: Report) -> List<read Line> {
  from above

  found = under(above, tag)
  for line in found { log.mark_read(line) }
  found
}
