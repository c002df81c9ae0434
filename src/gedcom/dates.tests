fn years(text: Str) -> (Year?, Year?)? {
  bracket = (try parse(text, 2027)).bracket(2027)
  (bracket.earliest, bracket.latest)
}

test years {
  "3 MAR 1868"                  => (1868, 1868)
  " 03  mar 1868 "              => (1868, 1868)
  "MAR 1868"                    => (1868, 1868)
  "2027"                        => (2027, 2027)
  "ABT 1923"                    => (1918, 1928)
  "Cal 29 Feb 1700"             => (1695, 1705)
  "EST 2025"                    => (2020, 2027)
  "ABT 1002"                    => (1000, 1007)
  "BEF 1811"                    => (none, 1811)
  "AFT JUN 1920"                => (1920, none)
  "BET 1 JAN 1830 AND MAY 1840" => (1830, 1840)
  "BET 1830 AND 1830"           => (1830, 1830)
}

test "any other date is unusable, and so is one that the forms would refuse" {
  others = [
    "", "about the Famine", "Living", "ABT", "1868?", "-1868", "1750/51", "3 1868", "31 APR 1868",
    "0 MAR 1868", "3 MARCH 1868", "FROM 1830 TO 1840", "INT 1830 (guess)", "BET 1830", "BET AND",
    "BEF ABT 1830", "@#DHEBREW@ 1830", "1830 B.C.", "99999999999999999999999",
  ]

  refused = [
    "2028", "999", "ABT 2028", "ABT 999", "BEF 2031", "BET 1840 AND 1830", "BET 2020 AND 2030",
  ]
  for text in others[..] + refused { expect years(text) is none }
}
