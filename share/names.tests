import unicode

const all_apostrophes: List<Text> = ["'", "’", "‘", "‛", "ʼ", "ʻ", "ʹ", "′", "＇", "´", "`"]

test "any way to write an apostrophe finds any other" {
  marks = all_apostrophes + [Text("")]
  expect matches("O{each(marks)}Brien", "o{each(marks)}brien")
}

// All of Unicode's punctuation, and the other marks and spaces that a keyboard has.
fn all_marks() -> List<Text> {
  var marks: List<Text> = ["$", "+", "<", "=", ">", "^", "|", "~", "\t", "\u{a0}"]
  for range in (unicode.category_ranges("P") else never).chunks(2) {
    for code in range[0]..=range[1] { marks.push("{Char.of(u32(code)) else never}") }
  }

  marks
}

test "every mark but an apostrophe separates words" {
  for mark in all_marks().filter(it => not all_apostrophes.has(it)) {
    expect matches("Seán O'Brien", "{mark}O'Brien{mark}Sean{mark}")
    expect matches("Seán{mark}O'Brien", "obrien sean")
    expect not matches("Seán O'Brien", "sean{mark}tuohy")
    expect not matches("Mary{mark}Ann", "maryann")
  }
}

test "no mark finds anyone by itself" {
  for mark in all_marks() + all_apostrophes {
    expect not matches("Seán{mark}O'Brien", "{mark} {mark}")
  }
}
