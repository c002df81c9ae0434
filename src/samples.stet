// Three invented families, which an archivist can load to try the app out.
import calls
import server/backend { After, Staff, Tx }
import ./family { Birth, Death, Family, Link, Person, PersonId, Year }
import ./ids
import ./state { State }
import ./tree { Heading, Tree }

const tuohys: Str = embed "../samples/tuohy.txt"
const gallaghers: Str = embed "../samples/gallagher.txt"  // This one has two contradictions.
const o_sullivans: Str = embed "../samples/o_sullivan.txt"

export mutation load(_archivist: Staff) -> After<Samples, ()> {
  clare = Heading {
    title: "The Tuohys of Feakle",
    district: "Feakle, Co. Clare",
    introduction: "An invented family of tenant farmers, traced from the tithe books through the Famine.",
  }

  donegal = Heading {
    title: "The Gallaghers of Gweedore",
    district: "Tullaghobegly, Co. Donegal",
    introduction: "An invented family who worked the Scottish harvests and the mines of Montana.",
  }

  cork = Heading {
    title: "The O'Sullivans of Beara",
    district: "Kilnamanagh, Co. Cork",
    introduction: "An invented family of copper miners and fishermen, recorded in Irish and English.",
  }

  After(Samples {
    clare: Sample(clare, tuohys),
    donegal: Sample(donegal, gallaghers),
    cork: Sample(cork, o_sullivans),
  })
}

data Sample { id: Text, tree: Tree }

fn Sample.new(heading: Heading, text: Str) -> Sample {
  Sample { id: ids.for_tree(), tree: Tree { heading, kin: read_family(text) } }
}

fn Sample.save(self, edit db: State, tx: Tx) {
  db.save_tree(tx, @id, @tree, "Loaded this sample tree")
}

data Samples { clare: Sample, donegal: Sample, cork: Sample }

Samples is backend.Change {
  fn save(self, _archivist: Staff, edit db: State, edit tx: Tx) {
    if db.trees.size() > 0 {
      fail calls.invalid("Samples can only be loaded into an empty workroom.")
    }

    @clare.save(edit db, tx)
    @donegal.save(edit db, tx)
    @cork.save(edit db, tx)
  }
}

fn read_family(text: Str) -> Family {
  var kin = Family {}, id_by_name = Map<Text, PersonId>()
  for line in text.lines()[1..] {
    cells = line.split('|').list().map(cell => Text(cell.trim()))
    [name, place, born, birth_source, died, death_source, parents] =
      cells else panic("a sample has seven columns")
    id = ids.for_person()
    id_by_name[name] = id
    kin.people[id] = Person {
      name,
      place,
      birth: read_birth(born, birth_source),
      death: read_death(died, death_source),
    }

    for parent in parents.split(',') {
      if parent.is_blank() { continue }
      kin.links.push(Link { parent: id_by_name[parent.trim()], child: id, source: "Family papers" })
    }
  }

  kin
}

// Reads "1846", "1834..1838", "..1811" or "".
fn read_birth(years: Str, source: Str) -> Birth {
  (earliest, latest) = years.cut_text("..")
  Birth { earliest: read_year(earliest), latest: read_year(latest else earliest), source }
}

// Reads "1848", "yes" or "".
fn read_death(year: Str, source: Str) -> Death? {
  if year.is_empty() { none } else { Death { year: read_year(year), source } }
}

fn read_year(text: Str) -> Year? { Year.of(try text.to_int()) }
