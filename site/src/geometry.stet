// Where a diagram's cards and lines go. A person is their position in a list.
import ./knots { Knots }
import ./layers { Layers }
import ./placement { Spot, card_height, card_width }

const margin = 28

// A smaller picture would be blown up to fill its frame.
const least_width = 840
const least_height = 520

// There's a spot for each person, and a path for each link.
pub data Geometry { width: Int, height: Int, spots: List<Spot>, paths: List<Text> }

// Each link is a parent and then a child.
pub fn Geometry.new(count: Size, links: [(Size, Size)]) -> Geometry {
  layered = Layers(count, links)
  placed = placement.place(layered)
  tied = Knots(layered, placed)
  (spots, width, height) = framed(tied.spaced(layered, placed))
  paths = links.map(((parent, child)) => tied.path(layered, spots, parent, child))
  Geometry { width, height, spots: spots[..count], paths }
}

// Centers the spots in a picture, and returns them with its width and height.
fn framed(spots: [Spot]) -> (List<Spot>, Int, Int) {
  right = (spots.map(spot => spot.x).max() else 0) + card_width / 2
  bottom = (spots.map(spot => spot.y).max() else 0) + card_height
  (width, height) = (max(least_width, right + 2 * margin), max(least_height, bottom + 2 * margin))
  centered =
    spots.map(spot => Spot { x: spot.x + (width - right) / 2, y: spot.y + (height - bottom) / 2 })
  (centered, width, height)
}
