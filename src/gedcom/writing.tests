import ../contradictions
import ../family { Birth, Name, Notes, Person, Place, Source, Year }
import ../helpers/families {
  Sketch, born, born_between, dead, family_of, mary_molly, sketched, undated, without_ids,
}
import ../helpers/gedcom_text { records_on_one_line }
import ./reading

test "a file has each person's facts, and one FAM for the children of the same parents" {
  pat = Person {
    name: "Pat Tuohy",
    second_name: "Pádraig Ó Tuathaigh",
    place: "Ayle",
    birth: Birth { earliest: 1831, latest: 1841, source: "Census" },
    death: Death { year: 1899, source: "Stone" },
    notes: "Ask ann@home\n\n0 TRLR",
  }

  people = [pat, dead(undated()), born(1868), born_between(none, 1870), born_between(1871, none)]
  file = of_records(family_of(people, [(2, 4), (1, 4), (1, 5), (1, 3), (2, 3)]))
  expect file.starts_with("0 HEAD\n")
    and file.starts_with("{header}\n")
    and file.contains("2 VERS 5.5.1\n")
  expect records_on_one_line(file) == [
    "@U1@ SUBM|1 NAME Sinsir",
    "@I1@ INDI|1 NAME Pat /Tuohy/|1 NAME Pádraig /Ó Tuathaigh/|1 BIRT|2 DATE BET 1831 AND 1841|2 SOUR Census|1 DEAT|2 DATE 1899|2 SOUR Stone|1 RESI|2 PLAC Ayle|1 NOTE Ask ann@@home|2 CONT|2 CONT 0 TRLR|1 FAMS @F1@|1 FAMS @F2@",
    "@I2@ INDI|1 NAME /Someone/|1 DEAT Y|1 FAMS @F1@",
    "@I3@ INDI|1 NAME /Someone/|1 BIRT|2 DATE 1868|1 FAMC @F1@",
    "@I4@ INDI|1 NAME /Someone/|1 BIRT|2 DATE BEF 1870|1 FAMC @F1@",
    "@I5@ INDI|1 NAME /Someone/|1 BIRT|2 DATE AFT 1871|1 FAMC @F2@",
    "@F1@ FAM|1 HUSB @I2@|1 WIFE @I1@|1 CHIL @I3@|1 CHIL @I4@",
    "@F2@ FAM|1 HUSB @I1@|1 CHIL @I5@",
    "TRLR",
  ]
}

test with_surname {
  "Mary Anne O'Brien"    => "Mary Anne /O'Brien/"
  "Tadhg Ó Súilleabháin" => "Tadhg /Ó Súilleabháin/"
  "Siobhán Ní Urdail"    => "Siobhán /Ní Urdail/"
  "Máire Bean Uí Shé"    => "Máire Bean /Uí Shé/"
  "Seán mac Diarmada"    => "Seán /mac Diarmada/"
  "Áine Nic Giolla"      => "Áine /Nic Giolla/"
  "Mac Con Tuohy"        => "Mac Con /Tuohy/"
  "Seán O Brien"         => "Seán O /Brien/"
  "Mary/Molly  Ó Sé "    => "Mary Molly /Ó Sé/"
  "Ó Sé"                 => "/Ó Sé/"
  "Mac"                  => "/Mac/"
  "/"                    => "//"
}

expect birth_date(Span { earliest: -20, latest: 0 }) == "BET 021 B.C. AND 001 B.C."
expect birth_date(Span { earliest: 1, latest: 986 }) == "BET 001 AND 986"

test "long text goes on in CONC lines, which a program may trim" {
  notes = each("é@ ", "@", "word ").repeat(1_000).first_chars(999) + "."
  file = of_records(family_of([Person { name: "Pat", notes: notes }], []))
  expect file.lines().all(line => line.char_count() < 255)
  trimmed = file.lines().map(line => line.trim()).join("\n")
  expect lines.parse(trimmed).records[2].first("NOTE")?.value == notes
}

test "a visitor's file has its chart's people, years, deaths and links" (
  first: Sketch,
  others: List<Sketch>,
) {
  kin = sketched([first] + others)
  shown = chart.of(kin, contradictions.review(kin, 2200), 2200)
  var expected = Family { links: kin.links }
  for it in shown.figures {
    birth = Birth {
      earliest: it.born.earliest.map(year => Year(year)),
      latest: it.born.latest.map(year => Year(year)),
    }

    expected.people[it.id] = Person { ..kin.people[it.id], birth }
  }

  expect without_ids(reading.read(of_chart(shown), 2200).kin) == without_ids(expected)
}

test "a visitor's file doesn't show the ids, or the order in which people were entered" {
  (pat, tom, kit) = (born(1830), born(1860), born(1862))
  files = [
    family_of([pat, tom, kit, born(1890)], [(1, 2), (1, 3), (2, 4)]),
    family_of([born(1890), kit, tom, pat], [(3, 1), (4, 2), (4, 3)]),
  ].map(kin => of_chart(chart.of(kin, contradictions.review(kin, 2027), 2027)))

  expect files[0] == files[1]
}

// ## There and back

fn expect_round_trip(kin: Family) {
  file = of_records(kin)
  back = reading.read(file, 2200)
  expect without_ids(back.kin) == without_ids(kin)
  expect back.warnings.is_empty() and back.skipped.map(it => it.tag) == ["SUBM"]
  for line in file.split('\n') {
    expect line.char_count() < 255 and not line.char_list().any(lines.is_control)
  }
}

test "a name with a slash, each link's source and awkward notes come back" {
  var kin = family_of([undated(), undated(), mary_molly()], [(1, 3), (2, 3)])
  (kin.links[0].source, kin.links[1].source) = ("Baptism", "Will")
  expect mary_molly().notes.char_count() == 1_000
  expect of_records(kin).contains("1 NAME Mary Molly /Ó Sé/\n2 _EXACT \"Mary/Molly Ó Sé\"\n")
  expect_round_trip(kin)
}

test "a client's correction outranks our own tags" {
  var kin = family_of([undated(), undated(), mary_molly()], [(1, 3), (2, 3)])
  kin.links[0].source = "Baptism"
  corrected = of_records(kin)
    .replace("NAME Mary Molly", "NAME Mary")
    .replace("HUSB @I1@\n1 WIFE @I2@", "HUSB @I2@\n1 WIFE @I1@")
  kin.people[3].name = "Mary Ó Sé"
  expect without_ids(reading.read(corrected, 2027).kin) == without_ids(kin)
}

// Whatever GEDCOM or our own tag gives a meaning to.
const awkward: [Str] = [
  " ",
  "\n",
  "\r",
  "\t",
  "\u{0}",
  "\u{85}",
  "\u{a0}",
  "\u{2028}",
  "\u{feff}",
  "@",
  "@I1@",
  "@#",
  "/",
  "\"",
  "\\",
  "Ó",
  "𝔰",
  "a",
  "0 TRLR",
  "Y",
  ", ",
  "; ",
]

type Awkward = Int where 0 <= it < 22

fn with_text(text: Str) -> Family {
  source = Source(text.first_chars(200))
  person = Person {
    name: Name.of(text.first_chars(80)) else "Pat",
    second_name: Name.of(text.first_chars(80)),
    place: Place(text.first_chars(80)),
    birth: Birth { source },
    death: Death { source },
    notes: Notes(text.first_chars(1_000)),
  }

  var kin = family_of([person, undated()], [(1, 2)])
  kin.links[0].source = source
  kin
}

test "each awkward character comes back, alone, beside another and at the limits" {
  for one in awkward {
    expect_round_trip(with_text(one))
    expect_round_trip(with_text(one.repeat(1_000)))
    for other in awkward { expect_round_trip(with_text("{one}{other}")) }
  }
}

test "any text comes back" (picks: List<Awkward>, times: u8, other: Text) {
  expect_round_trip(with_text(picks.map(pick => awkward[pick]).join("").repeat(times)))
  expect_round_trip(with_text(other))
}

test "any family's years, deaths and links come back" (first: Sketch, others: List<Sketch>) {
  var kin = sketched([first] + others)
  for edit link in kin.links {
    link.source = if link.parent % 3 == 0 { "" } else { "{link.parent}>{link.child}" }
  }

  expect_round_trip(kin)
}
