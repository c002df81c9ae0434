test "a couple is centered over their children, who stay in order" {
  spots = place(Layers(5, [(0, 4), (1, 4), (0, 2), (1, 2), (0, 3), (1, 3)]))
  expect spots.map(spot => spot.y / row_height) == [0, 0, 1, 1, 1]
  expect spots.map(spot => spot.x) == [150, 294, 66, 222, 378]
}

test "someone who marries in is level with their partner, and so is their sister" {
  spots = place(Layers(7, [(0, 1), (1, 2), (2, 6), (3, 6), (4, 3), (4, 5)]))
  expect spots.map(spot => spot.y / row_height) == [0, 1, 2, 2, 1, 2, 3]
}

test "someone who married twice sits between their partners" {
  spots = place(Layers(5, [(0, 3), (1, 3), (0, 4), (2, 4)]))
  expect spots[0].x * 2 == spots[1].x + spots[2].x
}

type Position = Size where it < 12

test "no card overlaps another or leaves the diagram, even with loops" (
  links: List<(Position, Position)>,
) {
  spots = place(Layers(12, links.filter(((a, b)) => a != b).map(((a, b)) => (Size(a), Size(b)))))
  for index, spot in spots[..12] {
    expect spot.x >= card_width / 2 and spot.y >= 0
    expect spots[..index].all(other => other.y != spot.y or (other.x - spot.x).abs() > card_width)
  }
}

test "a parent is always above their child, unless there's a loop" (
  pairs: List<(Position, Position)>,
) {
  // Multiplying by 5 shuffles the twelve, so that elders don't always come first.
  links = pairs
    .filter(((a, b)) => a < b)
    .map(((a, b)) => (Size((a * 5 + 7) % 12), Size((b * 5 + 7) % 12)))
  spots = place(Layers(12, links))
  expect links.all(((parent, child)) => spots[parent].y < spots[child].y)
}
