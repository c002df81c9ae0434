// Goes through a file's FAM records once, and finds the links that they offer.
import ../family { PersonId }
import ./lines { Document, Line }
import ./marks { Mark }
import ./report { Report }

// A HUSB, a WIFE or a CHIL. `individual` is the INDI that it points to, if that's in the file.
pub data Member { line: read Line, individual: read Line? }

pub fn Member.id(self) -> PersonId? { id_of(try @individual) }

// One parent and one child of the FAM that's on this line.
pub data Offer { fam_line: Int, parent: Member, child: Member }

data ChildOfFam { fam_line: Int, child: PersonId }
data ChildOfParent { parent: PersonId, child: PersonId }

// A mark is kept by whom it's about, so that a repeated CHIL or FAM can't make the link after all.
pub type Fams {
  pub readonly offers: List<Offer> = [],      // In the file's order.
  fam_marks: Map<ChildOfFam, Mark?> = Map(),  // This has every child of every FAM.
  parent_marks: Map<ChildOfParent, Mark> = Map(),
}

// Each person's id is the number of their INDI's line.
pub fn id_of(individual: Line) -> PersonId { PersonId(individual.number) }

pub fn Fams.has_child(self, fam: Line, child: PersonId) -> Bool {
  @fam_marks.has(ChildOfFam { fam_line: fam.number, child })
}

// What says that this link isn't by birth, if anything does.
pub fn Fams.mark_against(self, offer: Offer) -> read Mark? {
  from self

  child = try offer.child.id()
  if @fam_marks[ChildOfFam { fam_line: offer.fam_line, child }] is some(mark) { return mark }
  @parent_marks.get(ChildOfParent { parent: try offer.parent.id(), child })
}

pub fn read(document: Document, edit log: Report) -> Fams {
  from document

  var found = Fams {}
  for fam in document.records {
    if fam.tag != "FAM" { continue }
    log.mark_read(fam)
    parents = members(fam, ["HUSB", "WIFE"], document, edit log)
    children = members(fam, ["CHIL"], document, edit log)
    for child in children {
      for parent in parents {
        found.offers.push(Offer { fam_line: fam.number, parent, child })
      }
    }

    for child, listings in take listings_by_child(children) {
      individual = listings[0].individual else never
      marked = marks.find(fam, individual, listings.map(it => it.line), document, edit log)
      found.fam_marks[ChildOfFam { fam_line: fam.number, child }] = marked.on_fam
      for (role, mark) in marked.on_roles {
        for it in parents {
          if it.line.tag == role and it.id() is some(parent) {
            found.parent_marks[ChildOfParent { parent, child }] = mark
          }
        }
      }
    }
  }

  found
}

fn members(fam: Line, tags: [Str], document: Document, edit log: Report) -> List<Member> {
  from fam, document

  pointers = fam.all(tags)
  for line in pointers { log.mark_read(line) }
  pointers.map(line => Member { line, individual: document.follow(line, "INDI") })
}

// A FAM may have several CHIL lines for one child.
fn listings_by_child(take children: List<Member>) -> Map<PersonId, List<Member>> {
  var listings = Map<PersonId, List<Member>>()
  for it in take children {
    if it.id() is some(child) { listings.get_or_insert(child, []).push(it) }
  }

  listings
}
