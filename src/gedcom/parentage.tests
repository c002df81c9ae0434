import ../helpers/gedcom_text { file_of }
import ./reading

// Con and Eve are both in two FAMs, and only Con has any marks. He's listed twice in each, and
// points to each twice, as he might in a file that was merged from two others.
type Home = first | second
type Spot = famc | famc_again | chil | chil_again

table Word   | text: Str     | is_birth: Bool | is_proven: Bool | is_natural: Bool {
  birth      | "birth"       | true           | false           | true
  capitals   | "BIRTH "      | true           | false           | true
  natural    | "Natural"     | false          | false           | true
  biological | "bioLogical"  | false          | false           | true
  proven     | "Proven"      | false          | true            | false
  disproven  | "disproven"   | false          | false           | false
  step       | "Step"        | false          | false           | false
  longer     | "birth? step" | false          | false           | false
  blank      | ""            | false          | false           | false
}

table Tag | text: Str {
  pedi    | "PEDI"
  stat    | "STAT"
  frel    | "_FREL"
  mrel    | "_MREL"
}

data Remark { home: Home, spot: Spot, tag: Tag, word: Word }
type Adoption = by(Home) | unsaid | by_a_missing_fam

data Case {
  remarks: List<Remark>,
  adoptions: List<Adoption>,
  has_lower_case_tags: Bool,
  is_ann_in_both: Bool,
}

// The HUSB and then the WIFE.
fn Case.parents(self, home: Home) -> List<Text> {
  if home is :first {
    ["Pat", "Ann"]
  } else {
    ["Tom", if @is_ann_in_both { "Ann" } else { "Kate" }]
  }
}

fn Case.written(self, tag: Str) -> Text {
  if @has_lower_case_tags { tag.lower_ascii() } else { tag }
}

fn Case.under(self, home: Home, spot: Spot) -> Text {
  found = @remarks.filter(it => it.home == home and it.spot == spot)
  found.map(it => "|2 {@written(it.tag.text)} {it.word.text}").join("")
}

fn Case.file(self) -> Text {
  var records =
    ["Pat", "Ann", "Tom", "Kate", "Eve", "Con"].map(name => "0 @{name}@ INDI|1 NAME {name}")
  for adoption in @adoptions {
    records.push("1 {@written("ADOP")}|2 DATE 1935")
    if adoption is :by(home) { records.push("2 FAMC @{home.name}@") }
    if adoption is :by_a_missing_fam { records.push("2 FAMC @missing@") }
  }

  for home in Home.all {
    records.push("1 FAMC @{home.name}@{@under(home, :famc)}")
    records.push("1 FAMC @{home.name}@{@under(home, :famc_again)}")
  }

  for home in Home.all {
    records.push("0 @{home.name}@ FAM|1 HUSB @{@parents(home)[0]}@|1 WIFE @{@parents(home)[1]}@")
    records.push("1 CHIL @Con@{@under(home, :chil)}|1 CHIL @Eve@")
    records.push("1 CHIL @Con@{@under(home, :chil_again)}")
  }

  file_of(records.join("|"))
}

fn Case.denies_fam(self, home: Home) -> Bool {
  remarks = @remarks.filter(it => it.home == home)
  is_birth_fam = remarks.any(it => it.tag is :pedi and it.word.is_birth)
  @adoptions.any(it => if it is :by(adopter) { adopter == home } else { not is_birth_fam })
    or remarks.any(it => it.tag is :pedi and not it.word.is_birth)
    or remarks.any(
      it => it.tag is :stat and it.spot is :famc | :famc_again and not it.word.is_proven
    )
}

fn Case.denies_parent(self, name: Str) -> Bool {
  @remarks.any(it => {
    is_about_them = (it.tag is :frel and @parents(it.home)[0] == name)
      or (it.tag is :mrel and @parents(it.home)[1] == name)
    is_about_them and not it.word.is_natural
  })
}

fn Case.expect_just_the_unmarked_links(self) {
  unmarked = Home.all
    .filter(home => not @denies_fam(home))
    .flat_map(home => @parents(home))
    .filter(name => not @denies_parent(name))
  expected = Set.of(unmarked).keys()

  found = reading.read(@file(), 2027)
  made =
    found.kin.links.map(it => (found.kin.people[it.parent].name, found.kin.people[it.child].name))
  expect made.filter(it => it.1 == "Con").map(it => it.0) == expected[..min(expected.size, 2)]
  expect made.filter(it => it.1 == "Eve").map(it => it.0) == ["Pat", "Ann"]

  // Each of the six CHILs has two parents, and each pair gives either a link or a warning.
  expect found.warnings.size + made.size == 12
}

test "any one mark leaves out just the links that it's about, each with a warning" {
  remark = Remark { home: :first, spot: each(Spot.all), tag: each(Tag.all), word: each(Word.all) }
  marked = Case {
    remarks: [remark],
    adoptions: [],
    has_lower_case_tags: false,
    is_ann_in_both: true,
  }

  marked.expect_just_the_unmarked_links()
}

test "however marks are mixed, a link is made only if none says that it isn't by birth" (
  drawn: Case,
) {
  // A long list leaves nobody linked, so its shorter starts are tried too.
  for remark_count in 0..=min(drawn.remarks.size, 6) {
    for adoption_count in 0..=min(drawn.adoptions.size, 2) {
      (remarks, adoptions) = (drawn.remarks[..remark_count], drawn.adoptions[..adoption_count])
      Case { ..drawn, remarks, adoptions }.expect_just_the_unmarked_links()
    }
  }
}
