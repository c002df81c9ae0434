import random
import ../../share/svg_paths { Point, stretches_of, touches_card }

data Family { count: Size, links: List<(Size, Size)> }

// Anyone may have a child with anyone, but nobody is their own ancestor. The fewer elders there are
// to choose from, the more often they remarry.
fn tangled_family(seed: u16) -> Family {
  var rng = random.new(seed), links = List<(Size, Size)>()
  (count, founders, reach) = (4 + rng.below(20), 1 + rng.below(6), 3 + rng.below(12))
  var people = List.filled_by(count, n => Size(n))
  rng.shuffle(edit people)
  for child in founders..count {
    for _ in 0..[0, 1, 2, 2, 2][rng.below(5)] {
      link = (people[child - 1 - rng.below(min(child, reach))], people[child])
      if not links.has(link) { links.push(link) }
    }
  }

  rng.shuffle(edit links)
  Family { count: people.size, links }
}

fn Family.drawn(self) -> Geometry { Geometry(@count, @links) }
fn point(x: Int, y: Int) -> Point { Point { x: F64(x), y: F64(y) } }

fn expect_clear_of_other_cards(kin: Family) {
  Geometry { width, spots, paths, .. } = kin.drawn()
  expect spots.size == kin.count
  for index, (parent, child) in kin.links {
    points = stretches_of(paths[index]).flat_map(it => copy it)
    foot = point(spots[parent].x, spots[parent].y + card_height)
    head = point(spots[child].x, spots[child].y)
    expect points.first() == foot and points.last() == head
    expect points.all(it => 0.0 < it.x < F64(width) and foot.y <= it.y <= head.y)
    for person, spot in spots {
      expect touches_card(paths[index], spot.x, spot.y) == (person == parent or person == child)
    }
  }

  for spot in spots {
    expect spots.count(
      it => (it.x - spot.x).abs() <= card_width and (it.y - spot.y).abs() <= card_height
    ) == 1
  }
}

// Whether two stretches end together, or are straight and lie along each other. A plain crossing
// is neither.
fn are_joined(one: [Point], other: [Point]) -> Bool {
  if one.last() == other.last() { return true }
  [a, b] = one else return false
  [c, d] = other else return false
  across = min(max(a.x, b.x), max(c.x, d.x)) - max(min(a.x, b.x), min(c.x, d.x))
  down = min(max(a.y, b.y), max(c.y, d.y)) - max(min(a.y, b.y), min(c.y, d.y))
  min(across, down) > -5.0 and max(across, down) > 0.0
}

// Where two lines join, a reader may follow either from its parent to the other's child.
fn expect_no_false_trail(kin: Family) {
  lines = kin.drawn().paths.map(path => stretches_of(path))
  for one, (parent, _) in kin.links {
    for other, (_, child) in kin.links {
      if kin.links.has((parent, child)) { continue }
      expect not lines[one].any(it => lines[other].any(next => are_joined(it, next)))
    }
  }
}

test "a line runs down from parent to child, and comes near nobody else's card" (seed: u16) {
  expect_clear_of_other_cards(tangled_family(seed))
}

test "lines only join where that leads from a parent to their own child" (seed: u16) {
  expect_no_false_trail(tangled_family(seed))
}

test "the line to the furthest of 300 children stays clear of the others" {
  expect_clear_of_other_cards(Family {
    count: 301,
    links: List.filled_by(300, n => (Size(0), Size(n + 1))),
  })
}

test "the lines of a man and one of his three wives don't meet under another" {
  Geometry { spots, paths, .. } = Geometry(7, [(0, 4), (1, 4), (0, 5), (2, 5), (0, 6), (3, 6)])
  corners = paths.map(path => stretches_of(path).map(it => it[it.size - 1]))
  for wife in 1..=3 {
    knot = corners[2 * wife - 2].first_where(it => corners[2 * wife - 1].has(it)) else never
    for other in 1..=3 {
      expect other == wife or (knot.x - F64(spots[other].x)).abs() > F64(card_width / 2)
    }
  }
}

type Position = Size where it < 8

test "each link has a line between its two cards, even with loops" (
  pairs: List<(Position, Position)>,
) {
  links = pairs.filter(((a, b)) => a != b).map(((a, b)) => (Size(a), Size(b)))
  Geometry { spots, paths, .. } = Geometry(8, links)
  for index, (parent, child) in links {
    expect [parent, child].all(it => touches_card(paths[index], spots[it].x, spots[it].y))
  }
}
