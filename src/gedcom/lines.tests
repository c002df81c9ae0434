import ../helpers/gedcom_text { file_of }

fn refusal(bytes: [u8]) -> Text {
  _ = parse(bytes) catch failure { return failure.message }
  "accepted"
}

test "a pointer leads to its record, whose text is joined up" {
  text =
    file_of("0 INDI|1 NOTE @N1@ |1 NOTE @@N1@@|0 @N1@ NOTE ann@@|1 CONC  home|1 CONT|1 CONT b@c")
  document = parse(text)
  [pointer, plain] = document.records[1].under else panic("there are two")
  expect document.follow(pointer, "NOTE")?.value == "ann@ home\n\nb@c"
  expect document.follow(pointer, "SOUR") is none
  expect plain.value == "@N1@" and document.follow(plain, "NOTE") is none
}

test "a byte order mark, blank lines, indents and any line ending are accepted" {
  ending = each("\n", "\r\n", "\r", "\n\r")
  text = [
    "\u{feff}0 HEAD",
    "",
    "0  @I1@  INDI",
    " ",
    "\t1 NAME Seán",
    "0 TRLR",
    each("", " "),
  ].join(ending)
  document = parse(text)
  expect document.records.map(record => record.tag) == ["HEAD", "INDI", "TRLR"]
  expect document.records[1].under == [Line { number: 5, tag: "NAME", value: "Seán", kind: :text }]
}

test "each refusal has its own reason, and the line at fault" {
  expect refusal(concat(["0 HEAD\r\n0 INDI\r\n1 NAME Se", [0xe1], "n\r\n0 TRLR"]))
    == "Line 3 isn't UTF-8. Save the file as UTF-8, and try again."
  expect refusal([0xff, 0xfe, '0', 0]).starts_with("Line 1 isn't UTF-8.")
  expect refusal("\n") == "This file doesn't begin with HEAD, as a GEDCOM file has to."
  expect refusal("\n0 INDI\n0 TRLR") == "{no_head} Line 2 has something else."
  expect refusal("Name,Born") == "{no_head} Line 1 has something else."
  expect refusal("0 HEAD\n0 INDI\n1 TRLR")
    == "This file doesn't end with TRLR, so it may have been cut short."
  expect refusal(file_of("0 TRLR|0 INDI")) == "Line 3 comes after TRLR, which has to end the file."
  expect refusal(file_of("0 @I1@ INDI|0 @I1@ FAM")) == "Line 3 repeats the id @I1@."
  expect refusal(file_of("0 INDI|2 DATE 1900")) == "Line 3 is malformed: it skips a level."
}

test "a line without a level and a tag is malformed" {
  line = each("went to Boston", "1", "1 ", "-1 NAME", "100 NAME", "0 @I1@", "0 @I1 INDI", "1 N/A")
  expect refusal(file_of("0 INDI|{line}")) == "Line 3 is malformed: it needs a level and a tag."
}
