// Solves limits on how far apart pairs of years may be, by Bellman and Ford's method. births.stet
// turns a family's records into such limits.
import ./family { Record }

// This id stands for the year 0, so that a limit from it or to it is a fixed date.
pub const year_zero = 0

// A bound that nothing has narrowed is about this many years away.
pub const far = 1_000_000_000_000_000

pub type AnyYear = Int where -far <= it <= far

// A year for every id.
pub data Years { by_id: Map<Int, AnyYear>, otherwise: AnyYear }

pub fn Years.at(self, id: Int) -> AnyYear { @by_id.get(id) else @otherwise }

// The year of `to` is at most `gap` after that of `from`, because of `records`.
pub data Limit { from: Int, to: Int, gap: Int, records: List<Record> }

pub spec fn Limit.allows(self, years: Years) -> Bool { years.at(@to) <= years.at(@from) + @gap }

pub spec fn obeys(years: Years, limits: [Limit]) -> Bool {
  years.at(year_zero) == 0 and every limit in limits { limit.allows(years) }
}

// One end of every id's range. `reasons` has the position of the limit that last moved each.
pub data Bounds { years: Years, reasons: Map<Int, Size> = Map() }

fn Bounds.new(start: AnyYear) -> Bounds {
  var years = Years { by_id: Map(), otherwise: start }
  years.by_id[year_zero] = 0
  Bounds { years }
}

fn Bounds.move(edit self, id: Int, year: AnyYear, reason: Size) {
  @years.by_id[id] = year
  @reasons[id] = reason
}

pub data Ranges { earliest: Bounds, latest: Bounds }

// No way to obey the limits has a year outside these ranges.
pub spec fn Ranges.cover(self, limits: [Limit]) -> Bool {
  every years: Years {
    if obeys(years, limits) {
      every id: Int {
        @earliest.years.at(id) <= years.at(id) <= @latest.years.at(id)
      }
    }
  }
}

// `impossible` has a loop of limits that would put a year before itself.
pub type Solution = possible(Ranges) | impossible(List<Limit>)

pub fn solve(limits: [Limit]) -> Solution {
  claim if result is :possible(found) { found.cover(limits) }
  claim if result is :possible(found) {
    obeys(found.earliest.years, limits) and obeys(found.latest.years, limits)
  }

  claim if result is :impossible(_) {
    every years: Years { not obeys(years, limits) }
  }

  claim if result is :impossible(steps) {
    every step in steps { limits.has(step) } and every years: Years { not obeys(years, steps) }
  }

  var ranges = Ranges { earliest: Bounds(-far), latest: Bounds(far) }
  while not limits.all(limit => ranges.is_settled(limit)) {
    invariant ranges.cover(limits)

    for position in 0..limits.size {
      invariant ranges.cover(limits)

      ranges.tighten(limits, position)
    }

    if find_loop(limits, ranges.latest.reasons) is some(positions) {
      steps = positions.map(position => copy limits[position])
      if not is_impossible(steps) { panic("a loop of reasons always loses years") }
      return :impossible(steps)
    }
  }

  if ranges.earliest.years.at(year_zero) != 0 or ranges.latest.years.at(year_zero) != 0 {
    panic("only a loop can move the year 0")
  }

  :possible(ranges)
}

fn Ranges.is_settled(self, limit: Limit) -> Bool {
  @latest.years.at(limit.to) <= @latest.years.at(limit.from) + limit.gap
    and @earliest.years.at(limit.from) >= @earliest.years.at(limit.to) - limit.gap
}

fn Ranges.tighten(edit self, limits: [Limit], position: Size) {
  require position < limits.size
  claim if (old self).cover(limits) { @cover(limits) }

  limit = limits[position]
  latest = @latest.years.at(limit.from) + limit.gap
  if latest < @latest.years.at(limit.to) { @latest.move(limit.to, AnyYear(latest), position) }
  earliest = @earliest.years.at(limit.to) - limit.gap
  if earliest > @earliest.years.at(limit.from) {
    @earliest.move(limit.from, AnyYear(earliest), position)
  }
}

// Follows each latest year back through its reasons. If the limits can't be obeyed, those come
// round in a loop within one pass for each id. Returns its limits' positions, in order.
fn find_loop(limits: [Limit], reasons: Map<Int, Size>) -> List<Size>? {
  var visited = Set<Int>()
  for start, _ in reasons {
    var id = start, trail = List<Size>()
    while not visited.has(id) and reasons.get(id) is some(step) {
      visited.add(id)
      trail.push(step)
      id = limits[step].from
    }

    if trail.find_where(step => limits[step].to == id) is some(first) {
      return trail[first..].reversed()
    }
  }

  none
}

// This checks what `find_loop` has found, so that needs no proof of its own.
fn is_impossible(steps: [Limit]) -> Bool {
  claim if result {
    every years: Years { not obeys(years, steps) }
  }

  start = steps[0].from
  var id = start, gap = 0
  for step in steps {
    invariant every years: Years {
      if obeys(years, steps) { years.at(id) <= years.at(start) + gap }
    }

    if step.from != id { return false }
    id = step.to
    gap += step.gap
  }

  id == start and gap < 0
}

// Returns the limits that set an id's earliest year, and those that set its latest. Each list
// starts from a fixed date. `limits` are those that were solved.
pub fn Ranges.reasons_for(self, id: Int, limits: [Limit]) -> (List<Limit>, List<Limit>) {
  (@earliest.trail(id, limits, limit => limit.to), @latest.trail(id, limits, limit => limit.from))
}

fn Bounds.trail(self, start: Int, limits: [Limit], source_of: fn(Limit) -> Int) -> List<Limit> {
  var id = start, trail = List<Limit>()
  while @reasons.get(id) is some(step) {
    trail.push(limits[step])
    id = source_of(limits[step])
  }

  trail.reversed()
}
