import unicode

// Tries all three kinds of search, which have to agree whenever a word is typed.
fn matches(text: Str, typed: Str) -> Bool {
  is_found = Search.of_all_trees(typed).finds(text)
  if not typed.is_blank() { expect Search.in_finder(typed).finds(text) == is_found }
  if not words_in(typed).is_empty() {
    expect Search.in_table(typed).finds_simplified(simplified(text)) == is_found
  }

  is_found
}

test "each word has to be there, in any order, with or without its fadas" {
  expect matches("Seán O'Brien", "obrien sean")
  expect matches("Sean OBrien", "Seán O’Brien")
  expect not matches("Seán O'Brien", "sean tuohy")
}

// Whether Máire is found by the search of all trees, by a finder and by a table.
fn who_finds(typed: Str) -> (Bool, Bool, Bool) {
  text = of_person("Máire de Búrca", none, "")
  (
    Search.of_all_trees(typed).finds(text),
    Search.in_finder(typed).finds(text),
    Search.in_table(typed).finds(text),
  )
}

test who_finds {
  "burca"                     => (true, true, true)
  ""                          => (false, true, true)
  " "                         => (false, true, true)
  ","                         => (false, false, true)
  "burca{" ".repeat(195)}zzz" => (true, false, false)
  "burca{" ".repeat(194)}zzz" => (false, false, false)
}

const all_apostrophes: List<Text> = ["'", "’", "‘", "‛", "ʼ", "ʻ", "ʹ", "′", "＇", "´", "`"]

test "any way to write an apostrophe finds any other" {
  marks = all_apostrophes + [Text("")]
  expect matches("O{each(marks)}Brien", "o{each(marks)}brien")
}

// All of Unicode's punctuation, and the other marks and spaces that a keyboard has.
fn all_marks() -> List<Text> {
  var marks: List<Text> = ["$", "+", "<", "=", ">", "^", "|", "~", "\t", "\u{a0}"]
  for range in (unicode.category_ranges("P") else never).chunks(2) {
    for code in range[0]..=range[1] { marks.push("{Char.of(u32(code)) else never}") }
  }

  marks
}

test "every mark but an apostrophe separates words" {
  for mark in all_marks().filter(it => not all_apostrophes.has(it)) {
    expect matches("Seán O'Brien", "{mark}O'Brien{mark}Sean{mark}")
    expect matches("Seán{mark}O'Brien", "obrien sean")
    expect not matches("Seán O'Brien", "sean{mark}tuohy")
    expect not matches("Mary{mark}Ann", "maryann")
  }
}

test "no mark finds anyone by itself" {
  for mark in all_marks() + all_apostrophes {
    expect not matches("Seán{mark}O'Brien", "{mark} {mark}")
  }
}
