// Puts a diagram's people in rows, and makes room in each row for the lines that pass through it.
import ./generations { Graph }

// A parent whose child is over one row down gets a lane in each row between. `graph` has the people
// and then the lanes, each of which is the child of the one above. So unless there's a loop, each
// of its links goes down just one row.
pub type Layers {
  pub readonly graph: Graph,
  pub readonly row_of: List<Int>,
  strands: List<List<Size>>,  // Each person, and then their lanes from the top.
}

// Each link is a parent and then a child.
pub fn Layers.new(count: Size, links: [(Size, Size)]) -> Layers {
  family = Graph(count, links)
  var row_of = List.filled(count, 0)
  for branch in family.branches() {
    for person, row in family.rows(branch) { row_of[person] = row }
  }

  var strands = List.filled_by(count, person => List.filled(1, Size(person)))
  var steps = List<(Size, Size)>()
  for (parent, child) in links {
    edit strand = strands[parent]
    passed = rows_between(row_of[parent], row_of[child])
    while strand.size <= passed {
      lane = row_of.size
      row_of.push(row_of[parent] + strand.size)
      steps.push((strand[strand.size - 1], lane))
      strand.push(lane)
    }

    steps.push((strand[passed], child))
  }

  Layers { graph: Graph(row_of.size, steps), row_of, strands }
}

// In a loop, a child may not be below their parent.
fn rows_between(parent_row: Int, child_row: Int) -> Int { max(0, child_row - parent_row - 1) }

pub fn Layers.is_lane(self, member: Size) -> Bool { member >= @strands.size }
pub fn Layers.row_count(self) -> Int { (@row_of.max() else 0) + 1 }

// The parent, the lanes that their line takes, and the child.
pub fn Layers.trail(self, parent: Size, child: Size) -> List<Size> {
  @strands[parent][..=rows_between(@row_of[parent], @row_of[child])] + [child]
}
