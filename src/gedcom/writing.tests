import ../family { Birth, Person, born, born_between, dead, family_of, undated }

fn records_in(file: Str) -> Text { file.trim_prefix("{header}\n").trim_end().replace("\n", "|") }

test "a file has each person's facts, and one FAM for the children of the same parents" {
  pat = Person {
    name: "Pat Tuohy",
    place: "Ayle",
    birth: Birth { earliest: 1831, latest: 1841, source: "Census" },
    death: Death { year: 1899, source: "Stone" },
    notes: "Ask ann@home\n\n0 TRLR",
  }

  people = [pat, dead(undated()), born(1868), born_between(none, 1870), born_between(1871, none)]
  file = of_records(family_of(people, [(2, 4), (1, 4), (1, 5), (1, 3), (2, 3)]))
  expect file.starts_with("0 HEAD\n") and file.contains("2 VERS 5.5.1\n")
  expect records_in(file).split_text("|0 @") == [
    "0 @I1@ INDI|1 NAME Pat /Tuohy/|1 BIRT|2 DATE BET 1831 AND 1841|2 SOUR Census|1 DEAT|2 DATE 1899|2 SOUR Stone|1 RESI|2 PLAC Ayle|1 NOTE Ask ann@@home|2 CONT|2 CONT 0 TRLR|1 FAMS @F1@|1 FAMS @F2@",
    "I2@ INDI|1 NAME /Someone/|1 DEAT Y|1 FAMS @F1@",
    "I3@ INDI|1 NAME /Someone/|1 BIRT|2 DATE 1868|1 FAMC @F1@",
    "I4@ INDI|1 NAME /Someone/|1 BIRT|2 DATE BEF 1870|1 FAMC @F1@",
    "I5@ INDI|1 NAME /Someone/|1 BIRT|2 DATE AFT 1871|1 FAMC @F2@",
    "F1@ FAM|1 HUSB @I2@|1 WIFE @I1@|1 CHIL @I3@|1 CHIL @I4@",
    "F2@ FAM|1 HUSB @I1@|1 CHIL @I5@|0 TRLR",
  ]
}

test with_surname {
  "Mary Anne O'Brien"    => "Mary Anne /O'Brien/"
  "Tadhg Ó Súilleabháin" => "Tadhg /Ó Súilleabháin/"
  "Siobhán Ní Urdail"    => "Siobhán /Ní Urdail/"
  "Máire Bean Uí Shé"    => "Máire Bean /Uí Shé/"
  "Seán mac Diarmada"    => "Seán /mac Diarmada/"
  "Áine Nic Giolla"      => "Áine /Nic Giolla/"
  "Mac Con Tuohy"        => "Mac Con /Tuohy/"
  "Seán O Brien"         => "Seán O /Brien/"
  "Mary/Molly  Ó Sé "    => "Mary Molly /Ó Sé/"
  "Ó Sé"                 => "/Ó Sé/"
  "Mac"                  => "/Mac/"
  "/"                    => "//"
}

test "long text goes on in CONC lines, which a program may trim" {
  notes = each("é@ ", "@", "word ").repeat(1_000).first_chars(999) + "."
  file = of_records(family_of([Person { name: "Pat", notes: notes }], []))
  expect file.lines().all(line => line.char_count() < 255)
  trimmed = file.lines().map(line => line.trim()).join("\n")
  expect lines.parse(trimmed).records[2].first("NOTE")?.value == notes
}
