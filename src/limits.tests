fn at_most(from: Int, to: Int, gap: Int) -> Limit { Limit { from, to, gap, records: [] } }

test "bounds travel along limits, in whatever order those come" {
  limits = [at_most(1, 2, 70), at_most(2, 1, -14), at_most(0, 1, 1855), at_most(1, 0, -1850)]
  :possible(ranges) = solve(limits) else panic("these can be obeyed")
  expect (ranges.earliest.years.at(2), ranges.latest.years.at(2)) == (1864, 1925)
  expect (ranges.earliest.years.at(3), ranges.latest.years.at(3)) == (-far, far)
}

test "a loop is impossible only if it loses a year" {
  expect solve([at_most(1, 2, 5), at_most(2, 1, -5)]) is :possible(_)
  limits = [at_most(2, 3, 1), at_most(1, 2, 5), at_most(2, 1, -6)]
  expect solve(limits) is :impossible(found) and found.map(limit => limit.gap).sorted() == [-6, 5]
}
