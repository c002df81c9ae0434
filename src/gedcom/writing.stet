// Writes a family as a GEDCOM 5.5.1 file.
import unicode
import ../chart { Chart }
import ../family { Death, Family, Link, Name, PersonId, Span }
import ./lines
import ./output { Output }
import ./parentage

// All that a file says of one person. It doesn't give their id, but numbers them from 1.
data Individual {
  id: PersonId,
  name: Text,
  second_name: Name?,
  place: Text,
  born: Span,
  death: Death?,
  birth_source: Text = "",
  notes: Text = "",
}

// The team's file, which has the years as they were entered.
pub fn of_records(kin: Family) -> Text {
  people = kin.people.map((id, person) => Individual {
    id,
    name: person.name,
    second_name: person.second_name,
    place: person.place,
    born: person.birth.span(),
    death: person.death,
    birth_source: person.birth.source,
    notes: person.notes,
  })

  write(people, kin.links)
}

// A visitor's file. It's made from the diagram's chart alone, so it can't tell any more.
pub fn of_chart(shown: Chart) -> Text {
  people = shown.figures.map(it => Individual {
    id: it.id,
    name: it.name,
    second_name: it.second_name,
    place: it.place,
    born: it.born,
    death: if it.is_dead { Death { year: it.died } } else { none },
  })

  write(people, shown.descents.map(it => Link { parent: it.parent, child: it.child }))
}

const header = """
  0 HEAD
  1 SOUR SINSIR
  1 SUBM @U1@
  1 GEDC
  2 VERS 5.5.1
  2 FORM LINEAGE-LINKED
  1 CHAR UTF-8
  0 @U1@ SUBM
  1 NAME Sinsir
  """

fn write(people: [Individual], links: [Link]) -> Text {
  var ids = Map<PersonId, Text>(), out = Output {}
  for position, person in people { ids[person.id] = "@I{position + 1}@" }
  fams = fams_of(people, links)
  out.line(header)
  for person in people {
    out.line("0 {ids[person.id]} INDI")
    write_facts(edit out, person)
    for position, fam in fams {
      if fam.children.has(person.id) { out.line("1 FAMC @F{position + 1}@") }
      if fam.parents.has(person.id) { out.line("1 FAMS @F{position + 1}@") }
    }
  }

  for position, fam in fams {
    out.line("0 @F{position + 1}@ FAM")
    for order, parent in fam.parents {
      out.line("1 {if order == 0 { "HUSB" } else { "WIFE" }} {ids[parent]}")
    }

    for child in fam.children {
      out.line("1 CHIL {ids[child]}")
      for link in links {
        if link.child != child or link.source.is_empty() { continue }
        out.line("2 {parentage.parent_tag} {ids[link.parent]}")
        out.phrase(3, "SOUR", link.source)
      }
    }
  }

  out.line("0 TRLR")
  out.text
}

// The children who have just these parents. The first-linked parent comes first.
data Fam { parents: List<PersonId> = [], children: List<PersonId> = [] }

// These follow the order of `people`, so they don't show in what order the children were linked.
fn fams_of(people: [Individual], links: [Link]) -> List<Fam> {
  var parents_of = Map<PersonId, List<PersonId>>(), by_parents = Map<List<PersonId>, Fam>()
  for link in links { parents_of.get_or_insert(link.child, []).push(link.parent) }
  for person in people {
    parents = parents_of.get(person.id) else continue
    by_parents.get_or_insert(parents.sorted(), Fam {}).children.push(person.id)
  }

  for link in links {
    edit fam = by_parents[parents_of[link.child].sorted()]
    if not fam.parents.has(link.parent) { fam.parents.push(link.parent) }
  }

  by_parents.values()
}

fn write_facts(edit out: Output, person: Individual) {
  out.name(person.name, with_surname(person.name))
  if person.second_name is some(name) { out.name(name, with_surname(name)) }
  date = birth_date(person.born)
  if date is not none or not person.birth_source.is_empty() {
    out.line("1 BIRT")
    if date is some(known) { out.line("2 DATE {known}") }
    out.phrase(2, "SOUR", person.birth_source)
  }

  if person.death is some(death) {
    if death.year is some(year) {
      out.line("1 DEAT")
      out.line("2 DATE {year}")
    } else {
      out.line("1 DEAT Y")
    }

    out.phrase(2, "SOUR", death.source)
  }

  if not person.place.is_empty() { out.line("1 RESI") }
  out.phrase(2, "PLAC", person.place)
  out.paragraphs(1, "NOTE", person.notes)
}

const particles: [Str] = ["Ó", "Ní", "Uí", "Mac", "Nic"]

// Puts slashes around the last word, and any particle just before it. `name_lines`, in
// site/src/drawing.stet, finds a surname by another rule, so the two may differ.
fn with_surname(name: Str) -> Text {
  words = lines.words_of(name)
  var start = max(words.size - 1, 0)
  if start > 0 and particles.any(it => unicode.name_key(it) == unicode.name_key(words[start - 1])) {
    start -= 1
  }

  "{words[..start].join(" ")} /{words[start..].join(" ")}/".trim_start()
}

fn birth_date(born: Span) -> Text? {
  match (born.earliest, born.latest) {
    (some(earliest), some(latest)) if earliest == latest => year_text(earliest)
    (some(earliest), some(latest)) => "BET {year_text(earliest)} AND {year_text(latest)}"
    (some(earliest), none) => "AFT {year_text(earliest)}"
    (none, some(latest)) => "BEF {year_text(latest)}"
    (none, none) => none
  }
}

// A long line of undated ancestors can be worked out to any year. GEDCOM's have three digits or
// more, and there's no year 0.
fn year_text(year: Int) -> Text {
  if year > 0 { year.zero_pad(3) } else { "{(1 - year).zero_pad(3)} B.C." }
}
