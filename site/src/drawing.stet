// The shapes of a family's diagram.
import extra/zoomable { Zoom }
import ../../src/chart { Chart, Descent }
import ../../src/family { PersonId }
import ./geometry { Geometry }
import ./placement { Spot, card_height }

// These are shares of a card's full size.
const readable = 0.65
const comfortable = 0.85

pub data Line { descent: Descent, label: Text, path: Text }
pub data Drawing { width: Int, height: Int, spots: Map<PersonId, Spot>, lines: List<Line> }

pub fn Line.touches(self, person: PersonId?) -> Bool {
  person == @descent.parent or person == @descent.child
}

pub fn Drawing.new(chart: Chart) -> Drawing {
  var position_of = Map<PersonId, Size>()
  for position, figure in chart.figures { position_of[figure.id] = position }
  links = chart.descents.map(it => (position_of[it.parent], position_of[it.child]))
  Geometry { width, height, spots, paths } = Geometry(chart.figures.size, links)
  lines = List.filled_by(links.size, index => {
    (parent, child) = links[index]
    Line {
      descent: chart.descents[index],
      label: "{chart.figures[parent].name}, parent of {chart.figures[child].name}",
      path: paths[index],
    }
  })

  Drawing {
    width,
    height,
    lines,
    spots: Map.of(chart.figures, it => (it.id, spots[position_of[it.id]])),
  }
}

// Shows the whole picture if its cards can be read. Otherwise it zooms in on `focus`, or else on
// the topmost card.
pub fn Drawing.zoom_to(self, focus: Spot?, window: (Int, Int), least_scale: F64) -> Zoom {
  spot = focus else @spots.values().min_by(it => it.y) else return Zoom()
  frame = frame_in(window)
  (across, down) = (F64(@width) / F64(frame.0), F64(@height) / F64(frame.1))
  shrinkage = max(across, down)
  scale = max(least_scale, if shrinkage * readable <= 1.0 { 1.0 } else { shrinkage * comfortable })
  x = kept_inside(F64(spot.x) / F64(@width), across * scale / shrinkage)
  y = kept_inside(F64(spot.y + card_height / 2) / F64(@height), down * scale / shrinkage)
  Zoom(scale, x, y)
}

// This is a little less than the room that style.css leaves, beside a panel or on a phone.
fn frame_in(window: (Int, Int)) -> (Int, Int) {
  (width, height) = (max(window.0, 320), max(window.1, 560))
  if width > 900 { (width - 440, height - 260) } else { (width - 40, height / 2) }
}

// Keeps the view from running past the edge of a picture that's `frames` times the frame's length.
fn kept_inside(middle: F64, frames: F64) -> F64 {
  half = min(0.5, 0.5 / frames)
  min(max(middle, half), 1.0 - half)
}

pub fn Drawing.closest_scale(self) -> F64 { F64(max(@width, @height)) / 250.0 }

// Breaks a name before its first prefix, such as Ní or de, or else before its last word. Case
// matters. `with_surname`, in src/gedcom/writing.stet, has another rule, so the two may differ.
pub fn name_lines(name: Str) -> (Text, Text) {
  words = name.words().list()
  prefix = words.find_where(word => word is "Ó" | "Ní" | "Uí" | "Mac" | "Nic" | "Mhic" | "de")
  surname = prefix else max(0, words.size - 1)
  (shortened(words[..surname].join(" ")), shortened(words[surname..].join(" ")))
}

fn shortened(line: Str) -> Text {
  if line.char_count() <= 16 { line } else { "{line.first_bytes(15)}…" }
}

expect name_lines("Mary Anne Tuohy") == ("Mary Anne", "Tuohy")
expect name_lines("Máire Ní Chonghaile") == ("Máire", "Ní Chonghaile")
expect name_lines("Bartholomew Aloysius Hehir") == ("Bartholomew Alo…", "Hehir")
