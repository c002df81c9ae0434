// Leads lines through the gap under each row. A couple's lines meet in a knot there, and run on
// together to their children. Each couple has a knot of its own, so that no line leads to someone
// else's child.
import ./layers { Layers }
import ./placement { Spot, card_height, card_width, row_height }

// A line bends toward its knot over this much height, and at most this much width.
const bend_height = 18
const bend_width = 72

const level_gap = 14  // Between couples whose lines pass over each other.
const clearance = 10  // Between a line that runs straight down and any other that does.
const stub = 8        // A line runs straight into its child's card, and so clears their neighbors'.

// `offset` is from the couple's first member. The highest level is 0.
data Knot { offset: Int, level: Int }

// Where a couple's lines run across.
data Bar { left: Int, right: Int, level: Int }

// `depths` has how much deeper than usual the gap under each row is.
pub type Knots { by_couple: Map<List<Size>, Knot>, depths: List<Int> }

pub fn Knots.new(layers: Layers, spots: [Spot]) -> Knots {
  var stems = List.filled(layers.row_count(), List<Int>())
  var couples = List.filled(stems.size, Set<List<Size>>())
  for member, spot in spots {
    stems[layers.row_of[member]].push(spot.x)
    parents = parents_above(layers, member)
    if parents.size == 2 { couples[layers.row_of[parents[0]]].add(parents) }
  }

  var by_couple = Map<List<Size>, Knot>(), depths = List<Int>()
  for row, in_row in couples {
    var bars = List<Bar>(), taken = copy stems[row]

    // The closest couples get the highest levels.
    for couple in in_row.keys().sorted_by(it => (spots[it[0]].x - spots[it[1]].x).abs()) {
      x = knot_x(couple, layers, spots, stems[row], taken)
      (one, other) = (spots[couple[0]].x, spots[couple[1]].x)
      bar = bar_among(bars, min(x, min(one, other)), max(x, max(one, other)))
      by_couple[couple] = Knot { offset: x - one, level: bar.level }
      taken.push(x)
      bars.push(bar)
    }

    deepest = bars.map(bar => bar.level).max() else 0
    depths.push(if deepest == 0 { 0 } else { (deepest + 1) * level_gap })
  }

  Knots { by_couple, depths }
}

// That's all of them, unless there's a loop.
fn parents_above(layers: Layers, member: Size) -> List<Size> {
  layers.graph.parents[member].filter(it => layers.row_of[it] + 1 == layers.row_of[member]).sorted()
}

// A knot is halfway between a couple. If someone sits there, it would look like theirs, so it goes
// under the one who has fewer partners. Then it moves toward the other until it's clear of `taken`.
fn knot_x(couple: [Size], layers: Layers, spots: [Spot], stems: [Int], taken: [Int]) -> Int {
  by_partners = couple.sorted_by(it => layers.graph.partners(it).size)
  (near, far) = (spots[by_partners[0]].x, spots[by_partners[1]].x)
  side = if far > near { 1 } else { -1 }
  var x = (near + far) / 2
  if stems.any(it => min(near, far) < it < max(near, far)) {
    x = near + side * (if layers.is_lane(by_partners[0]) { clearance } else { card_width / 4 })
  }

  while taken.any(it => (it - x).abs() < clearance) { x += side * clearance }
  x
}

// Takes the highest level that's free all the way across.
fn bar_among(bars: [Bar], left: Int, right: Int) -> Bar {
  busy = Set.of(bars.filter(it => it.left < right and left < it.right).map(it => it.level))
  var level = 0
  while busy.has(level) { level += 1 }
  Bar { left, right, level }
}

// Moves each row down, to make room for the knots above it.
pub fn Knots.spaced(self, layers: Layers, spots: [Spot]) -> List<Spot> {
  var tops: List<Int> = [0]
  for row, depth in @depths { tops.push(tops[row] + row_height + depth) }
  List.filled_by(spots.size, member => Spot { x: spots[member].x, y: tops[layers.row_of[member]] })
}

// The line from the foot of a parent's card to the head of their child's. `spots` are `spaced`.
pub fn Knots.path(self, layers: Layers, spots: [Spot], parent: Size, child: Size) -> Text {
  trail = layers.trail(parent, child)
  var path = "M {spots[parent].x} {spots[parent].y + card_height}"
  for step in 1..trail.size {
    (above, below) = (trail[step - 1], trail[step])
    (from, to, couple) = (spots[above], spots[below], parents_above(layers, below))
    var x = from.x
    if couple.has(above) and @by_couple.get(couple) is some(knot) {
      x = spots[couple[0]].x + knot.offset
      path.add(bend(from.x, x, from.y + card_height + knot.level * level_gap))
    }

    start = from.y + card_height + bend_height + @depths[layers.row_of[above]]
    path.add(" L {x} {start}{curve(x, start, to.x, to.y - stub)} L {to.x} {to.y}")
  }

  path
}

// Runs down to `y`, and then turns to run across.
fn bend(from_x: Int, to_x: Int, y: Int) -> Text {
  (turned_x, level) = (from_x + (to_x - from_x).clamp(-bend_width, bend_width), y + bend_height)
  " L {from_x} {y} Q {from_x} {level} {turned_x} {level} L {to_x} {level}"
}

// It keeps falling all the way, so that two which cross don't seem to merge.
fn curve(from_x: Int, from_y: Int, to_x: Int, to_y: Int) -> Text {
  third = (to_y - from_y) / 3
  " C {from_x} {from_y + third} {to_x} {to_y - third} {to_x} {to_y}"
}
