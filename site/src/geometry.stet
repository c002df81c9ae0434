// Where a diagram's cards and lines go. A person is their position in a list.
import ./generations { Graph }
import ./placement { Spot, card_height, card_width }

const margin = 28

// A smaller picture would be blown up to fill its frame.
const least_width = 840
const least_height = 520

// There's a spot for each person, and a path for each link.
pub data Geometry { width: Int, height: Int, spots: List<Spot>, paths: List<Text> }

// Each link is a parent and then a child.
pub fn Geometry.new(count: Size, links: [(Size, Size)]) -> Geometry {
  graph = Graph(count, links)
  (spots, width, height) = framed(placement.place(graph))
  paths = links.map(((parent, child)) => {
    path(spots[parent], graph.parents[child].map(it => spots[it]), spots[child])
  })

  Geometry { width, height, spots, paths }
}

// Centers the spots in a picture, and returns them with its width and height.
fn framed(spots: [Spot]) -> (List<Spot>, Int, Int) {
  right = (spots.map(spot => spot.x).max() else 0) + card_width / 2
  bottom = (spots.map(spot => spot.y).max() else 0) + card_height
  (width, height) = (max(least_width, right + 2 * margin), max(least_height, bottom + 2 * margin))
  centered =
    spots.map(spot => Spot { x: spot.x + (width - right) / 2, y: spot.y + (height - bottom) / 2 })
  (centered, width, height)
}

// Both parents' lines meet in a knot below them, and run on together to the child.
fn path(parent: Spot, all_parents: [Spot], child: Spot) -> Text {
  x = all_parents.sum(spot => spot.x) / all_parents.size
  y = (all_parents.map(spot => spot.y).max() else parent.y) + card_height + 18
  halfway = (y + child.y) / 2
  to_knot = "M {parent.x} {parent.y + card_height} Q {parent.x} {y} {x} {y}"
  "{to_knot} C {x} {halfway + 12} {child.x} {halfway - 12} {child.x} {child.y}"
}
