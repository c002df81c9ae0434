import ../family { Birth, Death, Person }
import ../helpers/gedcom_text { file_of }
import ../links

fn reading_of(records: Str) -> Reading { read(file_of(records), 2027) }

// Reads a file with one INDI, whose own lines start on line 3.
fn only(facts: Str) -> Person { reading_of("0 INDI|{facts}").kin.people[2] }

fn warnings(records: Str) -> List<Text> {
  reading_of(records).warnings.map(it => "{it.line} {it.person}: {it.message}")
}

fn skips(records: Str) -> Text {
  reading_of(records).skipped.map(it => "{it.tag} {it.count}").join(", ")
}

test "a name is the first NAME's words, or else Unknown" {
  expect only("1 NAME  Pat  /Ó  Sé/Jr |1 NAME Paddy").name == "Pat Ó Sé Jr"
  expect only(each("1 SEX M", "1 NAME", "1 NAME / /|1 NAME Pat")).name == "Unknown"
}

test "a second name is the second NAME's words, and later ones are skipped" {
  facts = "1 NAME Bridget /Moloney/|1 NAME Delia  /McNamara/|1 NAME Biddy //"
  expect only(facts) == Person { name: "Bridget Moloney", second_name: "Delia McNamara" }
  expect warnings("0 INDI|{facts}").is_empty() and skips("0 INDI|{facts}") == "NAME 1"
  expect only("1 NAME //|1 NAME Delia") == Person { name: "Unknown", second_name: "Delia" }
}

test "an empty second NAME gives no second name, and the third doesn't stand in" {
  facts = "1 NAME Bridget|1 NAME{each(" //", "", "  / / ")}|1 NAME Biddy"
  expect only(facts) == Person { name: "Bridget" }
  expect warnings("0 INDI|{facts}").is_empty() and skips("0 INDI|{facts}") == "NAME 1"
}

test "a second name is cut as the first is" {
  (start, name) = ("1 NAME Bridget|1 NAME ", "é".repeat(80))
  expect only("{start}/{name}/").second_name == name
  expect warnings("0 INDI|{start}/{name}/").is_empty()
  expect only("{start}{name}é").second_name == name
  expect warnings("0 INDI|{start}{name}é")
    == ["4 Bridget: The second name was cut to 80 characters."]
  expect only("{start}{"é".repeat(79)} /Tuohy/").second_name == "é".repeat(79)
}

test "every warning gives a person's name as it was cut" {
  name = "a".repeat(79)
  facts = "1 NAME {name} /Tuohy/|1 NAME {"b".repeat(81)}|1 BIRT|2 DATE soon"
  expect only(facts) == Person { name, second_name: "b".repeat(80) }
  expect warnings("0 INDI|{facts}") == [
    "3 {name}: The name was cut to 80 characters.",
    "4 {name}: The second name was cut to 80 characters.",
    "6 {name}: The birth date “soon” was left out, since it's unusable.",
  ]
}

test "a place is the first residence's, or else the birth's, or else the baptism's" {
  (baptism, birth) = ("1 {each("CHR", "BAPM")}|2 PLAC Feakle", "1 BIRT|2 PLAC Kilbarron ")
  expect only("{baptism}|{birth}|1 RESI|1 RESI|2 PLAC Ayle|1 RESI|2 PLAC Ennis").place == "Ayle"
  expect only("{baptism}|1 RESI|2 PLAC|{birth}").place == "Kilbarron"
  expect only("1 DEAT Y|2 PLAC Boston|1 BIRT|{baptism}").place == "Feakle"
}

test "several births give the bracket that spans them, and their sources" {
  expect only(
    "1 BIRT|2 DATE 1931|2 SOUR Bible|1 BIRT|2 DATE ?|2 SOUR Tale|1 BIRT|2 DATE 1920|2 SOUR Roll"
  ).birth == Birth { earliest: 1920, latest: 1931, source: "Bible; Roll" }
  expect only("1 BIRT|2 DATE 1850|2 SOUR Roll|1 BIRT|2 DATE AFT 1840|2 SOUR Roll").birth
    == Birth { earliest: 1840, source: "Roll" }
  expect only("1 BIRT|2 DATE BEF 1850|1 BIRT|2 DATE AFT 1940").birth == Birth {}
}

test "with no usable birth, the first plain baptism gives a latest year" {
  facts = "1 BIRT|2 DATE soon|2 SOUR Tale|1 CHR|2 DATE ABT 1860|1 BAPM|2 DATE 1868|2 SOUR Register|1 CHR|2 DATE 1850"
  expect only(facts).birth == Birth { latest: 1868, source: "Register" }
  expect warnings("0 INDI|{facts}") == [
    "4 Unknown: The birth date “soon” was left out, since it's unusable.",
    "7 Unknown: The baptism date “ABT 1860” was left out, since it isn't a plain date.",
    "12 Unknown: The baptism date “1850” was left out, since another date gives the birth.",
  ]
  expect only("1 CHR|2 DATE 1868|1 BIRT|2 DATE AFT 1940").birth == Birth { earliest: 1940 }
  expect only("1 CHR|2 SOUR Register|1 BIRT|2 SOUR Tale").birth == Birth { source: "Tale" }
}

test "a baptism's date gets no warning when a birth date gave the years" {
  baptism = each("BAPM|2 DATE 6 JUN 1885", "CHR|2 DATE ABT 1885", "CHR|2 DATE soon", "CHR 1885")
  facts = "1 {baptism}|1 BIRT|2 DATE 4 JUN 1885"
  expect only(facts).birth == Birth { earliest: 1885, latest: 1885 }
  expect warnings("0 INDI|{facts}").is_empty() and skips("0 INDI|{facts}") == ""
}

test "a baptism's date that's left out gets a warning when no birth date gave any years" {
  birth = each("", "|1 BIRT|2 SOUR", "|1 BIRT|2 DATE BEF 1850|1 BIRT|2 DATE AFT 1940")
  facts = "1 {each("CHR|2 DATE ABT 1885", "BAPM 1885")}{birth}"
  expect only(facts).birth == Birth {} and warnings("0 INDI|{facts}").size == 1
}

test "a baptism gives the latest year that the birth dates don't, unless it's before one" {
  (open_ended, either_end) =
    ("1 BIRT|2 DATE AFT 1880", "1 BIRT|2 DATE BEF 1850|1 BIRT|2 DATE AFT 1940")
  (birth, baptism, bracket, why) = each(
    (open_ended, "6 JUN 1885", Birth { earliest: 1880, latest: 1885 }, ""),
    (open_ended, "1880", Birth { earliest: 1880, latest: 1880 }, ""),
    (open_ended, "1879", Birth { earliest: 1880 }, "it's before a birth date"),
    (open_ended, "ABT 1885", Birth { earliest: 1880 }, "it isn't a plain date"),
    (either_end, "1849", Birth {}, "it's before a birth date"),
    (either_end, "1945", Birth { latest: 1945 }, ""),
  )

  facts = "1 CHR|2 DATE {baptism}|{birth}"
  warning = "4 Unknown: The baptism date “{baptism}” was left out, since {why}."
  expect only(facts).birth == bracket
  expect warnings("0 INDI|{facts}") == if why == "" { [] } else { [warning] }
}

test "a baptism that gives the latest year is cited after the birth" {
  expect only("1 CHR|2 DATE 1885|2 SOUR Register|1 BIRT|2 DATE AFT 1880|2 SOUR Will").birth.source
    == "Will; Register"
}

test "a later baptism doesn't stand in for one that's too early, and neither is cited" {
  facts = "1 BIRT|2 DATE AFT 1880|2 SOUR Will|1 CHR|2 DATE 1879|2 SOUR Roll|1 BAPM|2 DATE 1885|2 SOUR Register"
  expect only(facts).birth == Birth { earliest: 1880, source: "Will" }
  expect warnings("0 INDI|{facts}") == [
    "7 Unknown: The baptism date “1879” was left out, since it's before a birth date.",
    "10 Unknown: The baptism date “1885” was left out, since only the first plain one is used.",
  ]
  expect skips("0 INDI|{facts}") == "SOUR 2"
}

// How many years before and after the one that it names a date allows. None is any number.
table Wording | prefix: Str | before: Int? | after: Int? {
  plain       | "3 MAR"     | 0            | 0
  about       | "ABT"       | 5            | 5
  not_after   | "BEF"       | none         | 0
  not_before  | "AFT"       | 0            | none
}

// The years are close, so that they often tie.
type Offset = Int where 0 <= it < 8
data Stated { wording: Wording, offset: Offset }

fn Stated.year(self) -> Int { 1880 + @offset }
fn Stated.text(self) -> Text { "{@wording.prefix} {@year()}" }

test "unless the births give a latest year, each baptism gives it or is told truly why not" (
  drawn: List<Stated>,
  baptisms: List<Stated>,
) {
  births = drawn[..min(drawn.size, 3)]
  events =
    baptisms.map(it => "1 CHR|2 DATE {it.text()}") + births.map(it => "1 BIRT|2 DATE {it.text()}")
  found = reading_of((["0 INDI"] + events).join("|"))
  Birth { earliest, latest, .. } = found.kin.people[2].birth
  starts = births.filter_map(it => it.wording.before.map(years => it.year() - years))
  ends = births.filter_map(it => it.wording.after.map(years => it.year() + years))
  expect earliest.map(it => Int(it)) == if starts.size == births.size { starts.min() } else { none }
  if not births.is_empty() and ends.size == births.size {
    expect latest.map(it => Int(it)) == ends.max() and found.warnings.is_empty()
    return
  }

  first_plain = baptisms.find_where(it => it.wording is :plain)
  if first_plain is none { expect latest is none }
  for index, baptism in baptisms {
    is_too_early = starts.any(start => baptism.year() < start)
    is_used = index == first_plain and not is_too_early
    if index == first_plain {
      expect latest == if is_used { Year.of(baptism.year()) } else { none }
    }

    warned = found.warnings.filter(it => it.line == 4 + 2 * index)
    expect warned.size == if is_used { 0 } else { 1 }
    for warning in warned {
      expect match warning.message.cut_text(", since ").1 else "" {
        "it isn't a plain date." => baptism.wording is not :plain
        "it's before a birth date." => is_too_early
        "another date gives the birth." => latest is not none
        "only the first plain one is used." => (first_plain else index) < index
        else => false
      }
    }
  }
}

test "a date on the event's own line isn't dropped without a warning" {
  expect only("1 BIRT 1950").birth == Birth {}
  expect warnings("0 INDI|1 BIRT 1950|1 CHR Y")
    == ["3 Unknown: “1950” was left out, since it isn't on a DATE line."]
}

test "a death needs Y or a usable date, and only a plain date gives its year" {
  (facts, death, warning_count) = each(
    ("1 DEAT Y", some(Death {}), 0),
    ("1 DEAT|2 DATE 3 MAR 1899|2 SOUR Stone", some(Death { year: 1899, source: "Stone" }), 0),
    ("1 DEAT|2 DATE ABT 2001", some(Death {}), 1),
    ("1 DEAT|2 DATE BET 1899 AND 1899", some(Death {}), 1),
    ("1 DEAT Y|2 DATE 2031", some(Death {}), 1),
    ("1 DEAT Y|2 SOUR Tale|1 DEAT|2 DATE 1899|1 DEAT|2 DATE 1900", some(Death { year: 1899 }), 2),
    ("1 DEAT|1 DEAT Y", some(Death {}), 1),
    ("1 DEAT Y|2 DATE AFT 2020", some(Death {}), 1),
    ("1 DEAT|2 DATE BEF 2020", some(Death {}), 1),
    ("1 DEAT|2 DATE AFT 2020|2 DATE 2022", some(Death { year: 2022 }), 1),
    ("1 DEAT|2 DATE AFT 2020|2 SOUR Tale|1 DEAT Y", some(Death {}), 1),
    ("1 DEAT|2 DATE AFT 2020", none, 1),
    ("1 DEAT|2 DATE  aft 3 MAR 1899|2 SOUR Stone", none, 1),
    ("1 DEAT|2 DATE AFT 2020|2 DATE AFT 2021|2 DATE 2031", none, 1),
    ("1 DEAT|2 DATE AFT 2020|1 DEAT N|2 DATE 2021", none, 2),
    ("1 DEAT", none, 1),
    ("1 DEAT|2 DATE|2 PLAC Ennis|2 SOUR Stone", none, 1),
    ("1 DEAT|2 DATE Living", none, 1),
    ("1 DEAT|2 DATE 2031", none, 1),
    ("1 DEAT N", none, 1),
    ("1 DEAT N|2 DATE 1999", none, 1),
    ("1 BURI|2 DATE 1899", none, 0),
  )

  expect only(facts).death == death
  expect warnings("0 INDI|{facts}").size == warning_count
}

test "a source is the first SOUR's text or title, and any page" {
  records = "0 @S1@ SOUR|1 TEXT Long|1 TITL Census o|2 CONC f 1901|0 @S2@ SOUR|1 TEXT A letter"
  (cited, source) = each(
    ("2 SOUR @S1@|3 PAGE house 4|2 SOUR Other", "Census of 1901, house 4"),
    ("2 SOUR @S1@|3 PAGE", "Census of 1901"),
    ("2 SOUR @S2@", "A letter"),
    ("2 SOUR Family|3 CONC  Bible|3 PAGE 2", "Family Bible, 2"),
    ("2 SOUR @S9@|3 PAGE house 4", "house 4"),
  )

  expect only("1 BIRT|2 DATE 1868|{cited}|{records}").birth.source == source
  expect only("1 DEAT Y|{cited}|{records}").death?.source == source
}

test "notes each start a line, and a pointer to nothing gets a warning" {
  facts =
    "1 NAME Pat|1 NOTE One|2 CONT two|1 NOTE|1 NOTE @N9@|1 NOTE @N1@|0 @N1@ NOTE Thr|1 CONC ee"
  expect only(facts).notes == "One\ntwo\nThree"
  expect warnings("0 INDI|{facts}")
    == ["7 Pat: This NOTE was left out, since it points to none in the file."]
}

fn with_texts(extra: Int) -> Text {
  (name, source, note) = ("é".repeat(80 + extra), "é".repeat(197 + extra), "é".repeat(997 + extra))
  "1 NAME {name}|1 BIRT|2 PLAC {name}|2 SOUR {source}|3 PAGE 4|1 NOTE ab|1 NOTE {note}"
}

test "text is only cut if it's over its limit, and each cut gets a warning" {
  name = "é".repeat(80)
  expect warnings("0 INDI|{with_texts(0)}").is_empty()
  expect warnings("0 INDI|{with_texts(1)}|1 NOTE More") == [
    "3 {name}: The name was cut to 80 characters.",
    "5 {name}: The place was cut to 80 characters.",
    "6 {name}: The source was cut to 200 characters.",
    "9 {name}: The notes were cut to 1,000 characters.",
  ]
  expect only(with_texts(9)) == Person {
    name,
    place: name,
    birth: Birth { source: "é".repeat(200) },
    notes: "ab\n{"é".repeat(997)}",
  }
}

test "other tags are counted, but not what's under them or in the header" {
  expect skips(
    "1 CHAR UTF-8|0 INDI|1 NAME Pat|2 GIVN Pat|1 NAME Paddy|1 NAME Patsy|1 OCCU Smith|2 DATE 1901|1 OCCU|1 DEAT Y|2 PLAC Ennis|0 @S1@ SOUR|1 TITL Unused"
  ) == "OCCU 2, GIVN 1, NAME 1, PLAC 1, SOUR 1"
}

test "a file needs from one person to a thousand" {
  expect reading_of("0 INDI|".repeat(1_000)).kin.people.size == 1_000
  expect reading_of("0 INDI|".repeat(1_001)) fails e
    and e.message.starts_with("This file has over 1,000 people")
    and e.message.ends_with("line 1002.")
  expect reading_of("0 @F1@ FAM") fails e and e.message == "This file has no people in it."
}

// ## Links

// Ann, Bo, Con, Dan and Eve take two lines each. Eve's record is left open.
const five = "0 @A@ INDI|1 NAME Ann|0 @B@ INDI|1 NAME Bo|0 @C@ INDI|1 NAME Con|0 @D@ INDI|1 NAME Dan|0 @E@ INDI|1 NAME Eve"

fn links_in(records: Str) -> Text {
  kin = reading_of(records).kin
  kin.links.map(it => "{kin.people[it.parent].name}>{kin.people[it.child].name}").join(" ")
}

test "a FAM links its HUSB and WIFE to each CHIL, in the file's order" {
  records = "0 @F@ FAM|1 CHIL @E@|1 WIFE @A@|1 MARR|2 DATE 1860|1 HUSB @B@|1 CHIL @C@|{five}|1 FAMC @F@|1 FAMS @G@|0 @G@ FAM|1 WIFE @E@"
  expect links_in(records) == "Ann>Eve Bo>Eve Ann>Con Bo>Con"
  expect warnings(records).is_empty() and skips(records) == "MARR 1"
}

test "a child isn't linked to a FAM that they weren't born into" {
  fams = "0 @F@ FAM|1 WIFE @A@|1 CHIL @E@|1 CHIL @C@|0 @G@ FAM|1 HUSB @B@|1 CHIL @E@"
  pedigree = each("adopted", "foster", "sealing")
  records = "{five}|1 FAMC @F@|2 PEDI {pedigree}|1 FAMC @G@|2 PEDI Birth|{fams}"
  expect links_in(records) == "Ann>Con Bo>Eve"
  expect warnings(records)
    == ["13 Eve: The link to Ann was left out, since the PEDI is “{pedigree}”."]
  expect skips(records) == ""
  expect links_in("{five}|{fams}|2 PEDI {pedigree}") == "Ann>Eve Ann>Con"
}

test "a mark's warning is on its own line, and only what isn't a mark is skipped" {
  fams = "0 @F@ FAM|1 HUSB @B@|1 WIFE @A@|1 CHIL @E@|2 _FREL Step|0 @G@ FAM|1 HUSB @D@|1 CHIL @E@"
  records = "{five}|1 ADOP|2 DATE 1935|2 FAMC @G@|1 FAMC @F@|2 STAT proven|{fams}"
  expect links_in(records) == "Ann>Eve" and skips(records) == "DATE 1"
  expect warnings(records) == [
    "12 Eve: The link to Dan was left out, since an ADOP says that this FAM adopted them.",
    "21 Eve: The link to Bo was left out, since the _FREL is “Step”.",
  ]
}

test "a child of two FAMs keeps the first one's parents" {
  records = "{five}|0 FAM|1 HUSB @B@|1 WIFE @A@|1 CHIL @C@|0 FAM|1 HUSB @D@|1 WIFE @E@|1 CHIL @C@"
  expect links_in(records) == "Bo>Con Ann>Con"
  expect warnings(records) == [
    "19 Con: The link to Dan was left out. Con already has two parents. Unlink one first.",
    "19 Con: The link to Eve was left out. Con already has two parents. Unlink one first.",
  ]
}

test "each link that can't be made gets a warning" {
  records = "{five}|1 FAMC @F@|0 @F@ FAM|1 WIFE @A@|1 CHIL @A@|1 CHIL @B@|1 CHIL @B@|1 CHIL @F@|0 FAM|1 HUSB @Z@|1 CHIL @C@"
  expect links_in(records) == "Ann>Bo"
  expect warnings(records) == [
    "12 Eve: This FAMC made no link, since no such FAM has them as a CHIL.",
    "15 Ann: The link to Ann was left out. Nobody can be their own parent.",
    "17 Bo: The link to Ann was left out. Ann is already a parent of Bo.",
    "18 Unknown: The link to Ann was left out, since this CHIL isn't in the file.",
    "20 Con: The link to a HUSB was left out, since they aren't in the file.",
  ]
}

// Lines that fit together in many ways, so that generated files get past the syntax.
const pieces: [Str] = [
  "0 @A@ INDI", "0 @B@ INDI", "0 @C@ INDI", "0 @F@ FAM", "0 @G@ FAM", "0 @S@ SOUR", "1 HUSB @A@",
  "1 WIFE @B@", "1 WIFE @C@", "1 CHIL @A@", "1 CHIL @C@", "1 FAMC @F@|2 PEDI foster", "1 CONT",
  "1 BIRT|2 DATE ABT 2025", "1 CHR|2 DATE 2030", "1 DEAT|2 SOUR @S@", "1 DEAT|2 DATE Living",
  "1 NOTE @A@", "1 NAME /", "1 DEAT|2 DATE AFT 2020",
]

type Piece = Int where 0 <= it < 20

test "however a file's lines are mixed, it gives sound links and invents no death" (
  picks: List<Piece>,
) {
  var chosen: List<Str> = [pieces[0]]
  for pick in picks {
    if not (pieces[pick].starts_with("0") and chosen.has(pieces[pick])) {
      chosen.push(pieces[pick])
    }
  }

  kin = reading_of(chosen.join("|")).kin
  expect links.are_sound(kin)
  expect kin.people.all((_, it) => it.death is none and (it.birth.latest else 0) <= 2027)
}
