// Sorts a diagram's people into branches and generations. A person is their position in a list.

pub type Graph { pub readonly parents: List<List<Size>>, pub readonly children: List<List<Size>> }

// Each link is a parent and then a child.
pub fn Graph.new(count: Size, links: [(Size, Size)]) -> Graph {
  var parents = List.filled(count, List<Size>()), children = List.filled(count, List<Size>())
  for (parent, child) in links {
    parents[child].push(parent)
    children[parent].push(child)
  }

  Graph { parents, children }
}

// Those who share a child with this person.
pub fn Graph.partners(self, person: Size) -> List<Size> {
  var found = List<Size>()
  for child in @children[person] {
    for parent in @parents[child] {
      if parent != person and not found.has(parent) { found.push(parent) }
    }
  }

  found
}

// Everyone who can be reached from `start` by steps to `next`, with the nearest first.
pub fn reachable(start: Size, next: fn(Size) -> List<Size>) -> List<Size> {
  var found: List<Size> = [start]
  var seen = Set.of(found), done = 0
  while done < found.size {
    for other in next(found[done]) {
      if seen.has(other) { continue }
      seen.add(other)
      found.push(other)
    }

    done += 1
  }

  found
}

// The groups that no link joins to each other.
pub fn Graph.branches(self) -> List<List<Size>> {
  var branches = List<List<Size>>(), placed = Set<Size>()
  for start in 0..@parents.size {
    if placed.has(start) { continue }
    branch = reachable(start, person => @children[person] + @parents[person])
    for person in branch { placed.add(person) }
    branches.push(branch)
  }

  branches
}

// Gives a row to each person of one of the `branches`, counting from 0 at the top.
pub fn Graph.rows(self, branch: [Size]) -> Map<Size, Int> {
  var rows = Map<Size, Int>()
  for person in branch {
    below_parents = @parents[person].filter_map(parent => rows.get(parent).map(row => row + 1))
    above_children = @children[person].filter_map(child => rows.get(child).map(row => row - 1))
    rows[person] = below_parents.max() else above_children.min() else 0
  }

  // A marriage across generations can leave a child level with a parent.
  for person in @elders_first(branch) {
    for parent in @parents[person] { rows[person] = max(rows[person], rows[parent] + 1) }
  }

  top = rows.values().min() else 0
  Map.of(branch, person => (person, rows[person] - top))
}

// Puts parents before their children, and leaves out any loop of ancestors and what's below it.
fn Graph.elders_first(self, branch: [Size]) -> List<Size> {
  var waiting = Map.of(branch, person => (person, Int(@parents[person].size)))
  var order = branch.filter(person => @parents[person].is_empty()), done = 0
  while done < order.size {
    for child in @children[order[done]] {
      waiting[child] = waiting[child] - 1
      if waiting[child] == 0 { order.push(child) }
    }

    done += 1
  }

  order
}
