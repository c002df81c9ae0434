// Follows a diagram's lines as a browser would draw them, for the page's tests and for scenes.

pub data Point { x: F64, y: F64 }

// Each stretch is the points of a Bézier curve, so a straight one has two.
pub fn stretches_of(path: Str) -> List<List<Point>> {
  words = path.words().list()
  var stretches = List<List<Point>>(), last = point_at(words, 1), at = 3
  while at < words.size {
    count = (["L", "Q", "C"].find(words[at]) else panic("lines use only these commands")) + 1
    points = List.filled_by(count, n => point_at(words, at + 1 + 2 * n))
    stretches.push([last] + points)
    (last, at) = (points[count - 1], at + 1 + 2 * count)
  }

  stretches
}

fn point_at(words: [Str], at: Int) -> Point {
  Point { x: words[at].to_float() else never, y: words[at + 1].to_float() else never }
}

fn along(stretch: [Point], share: F64) -> Point {
  if stretch.size == 1 { return stretch[0] }
  (from, to) = (along(stretch[..stretch.size - 1], share), along(stretch[1..], share))
  Point { x: from.x + (to.x - from.x) * share, y: from.y + (to.y - from.y) * share }
}

// Whether a line comes within 5 of the card whose top edge has this middle. Any nearer, and their
// strokes could touch.
pub fn touches_card(path: Str, x: Int, y: Int) -> Bool {
  (left, right, top, bottom) = (F64(x - 66 - 5), F64(x + 66 + 5), F64(y - 5), F64(y + 84 + 5))
  stretches_of(path).any(stretch => {
    // A curve stays between its points.
    is_clear = stretch.all(it => it.x < left)
      or stretch.all(it => it.x > right)
      or stretch.all(it => it.y < top)
      or stretch.all(it => it.y > bottom)
    not is_clear and List
      .filled_by(101, n => along(stretch, F64(n) / 100.0))
      .any(it => { left <= it.x <= right and top <= it.y <= bottom })
  })
}
