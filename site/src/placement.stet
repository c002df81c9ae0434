// Decides where each person's card goes. Partners sit side by side, and over their children. A lane
// is placed as if it were a narrow card, so the line that takes it passes between the others.
import ./generations { Graph, reachable }
import ./layers { Layers }

pub const card_width = 132
pub const card_height = 84
pub const row_height = 152

const lane_width = 12
const partner_gap = 12
const household_gap = 24
const branch_gap = 56

// Each round brings households closer to their relatives, and more than this makes little
// difference.
const rounds = 4

// The middle of a card's top edge.
pub data Spot { x: Int, y: Int }

// People of one row who have had children together, or else one person.
type Household = List<Size>
type Row = List<Household>

// Brothers and sisters keep the order that they have in the list of people.
pub fn place(layers: Layers) -> List<Spot> {
  (graph, row_of) = (layers.graph, layers.row_of)
  widths =
    List.filled_by(row_of.size, it => if layers.is_lane(it) { lane_width } else { card_width })
  var spots = List.filled(graph.parents.size, Spot { x: 0, y: 0 }), left = card_width / 2
  for branch in graph.branches() {
    arrange(households_by_row(graph, branch, row_of), graph, widths, edit spots)
    shift = left - (branch.map(person => spots[person].x).min() else 0)
    for person in branch {
      spots[person] = Spot { x: spots[person].x + shift, y: row_of[person] * row_height }
      left = max(left, spots[person].x + card_width + branch_gap)
    }
  }

  spots
}

fn households_by_row(graph: Graph, branch: [Size], row_of: [Int]) -> List<Row> {
  var rows = List.filled((branch.map(person => row_of[person]).max() else 0) + 1, Row())
  var housed = Set<Size>()
  for person in branch {
    if housed.has(person) { continue }
    members = household_from(person, graph, row_of)

    // Starting from one end puts someone who married twice between their partners.
    end = members.min_by(member => graph.partners(member).size) else person
    rows[row_of[person]].push(household_from(end, graph, row_of))
    for member in members { housed.add(member) }
  }

  rows
}

fn household_from(start: Size, graph: Graph, row_of: [Int]) -> Household {
  reachable(start, person => graph.partners(person).filter(other => row_of[other] == row_of[start]))
}

fn arrange(take rows: List<Row>, graph: Graph, widths: [Int], edit spots: List<Spot>) {
  for round in 1..=rounds {
    for edit row in rows {
      reorder(edit row, graph.parents, spots)
      spread(row, graph.parents, widths, edit spots)
    }

    for index in reverse 0..rows.size {
      // Ordering by children can part brothers and sisters, so the last round doesn't.
      if round < rounds { reorder(edit rows[index], graph.children, spots) }
      spread(rows[index], graph.children, widths, edit spots)
    }
  }
}

fn reorder(edit row: Row, relatives: [List<Size>], spots: [Spot]) {
  row.sort_by(household => {
    eldest = household.filter(member => not relatives[member].is_empty()).min() else 0
    (wished_middle(household, relatives, spots), eldest)
  })

  for edit household in row {
    if household.size == 2 and household.all(member => not relatives[member].is_empty()) {
      household.sort_by(member => wished_middle([member], relatives, spots))
    }
  }
}

// A household would like to be in line with its relatives, or else to stay where it is.
fn wished_middle(household: [Size], relatives: [List<Size>], spots: [Spot]) -> Int {
  var targets = household.flat_map(member => copy relatives[member])
  if targets.is_empty() { targets = household }
  targets.sum(person => spots[person].x) / targets.size
}

// Neighboring households that are pressed together. `wishes` adds up where each would like the
// block's left edge to be.
data Block { count: Int, width: Int, wishes: Int }

fn Block.left(self) -> Int { @wishes.floor_div(@count) }

fn Block.joined(self, next: Block) -> Block {
  wishes = @wishes + next.wishes - next.count * @width
  Block { count: @count + next.count, width: @width + next.width, wishes }
}

// Moves each household as near to its wish as it can get without overlapping another.
fn spread(row: [Household], relatives: [List<Size>], widths: [Int], edit spots: List<Spot>) {
  var blocks = List<Block>()
  for household in row {
    width = width_of(household, widths)
    var block = Block {
      count: 1,
      width,
      wishes: wished_middle(household, relatives, spots) - width / 2,
    }

    while blocks.last() is some(last) and last.left() + last.width > block.left() {
      block = last.joined(block)
      _ = blocks.pop()
    }

    blocks.push(block)
  }

  var done = 0
  for block in blocks {
    seat(row[done..done + block.count], block.left(), widths, edit spots)
    done += block.count
  }
}

fn seat(households: [Household], left: Int, widths: [Int], edit spots: List<Spot>) {
  var edge = left + household_gap / 2
  for household in households {
    for member in household {
      spots[member].x = edge + widths[member] / 2
      edge += widths[member] + partner_gap
    }

    edge += household_gap - partner_gap
  }
}

fn width_of(household: [Size], widths: [Int]) -> Int {
  household.sum(member => widths[member] + partner_gap) - partner_gap + household_gap
}
