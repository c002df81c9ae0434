// Finds someone's relatives in a chart, with the eldest first.
import ../../src/chart { Chart, Figure }
import ../../src/family { PersonId }

pub table Kinship | plural: Str {
  parent          | "parents"
  child           | "children"
}

pub fn relatives(chart: Chart, id: PersonId, kind: Kinship) -> List<Figure> {
  ids = match kind {
    :parent => chart.descents.filter(it => it.child == id).map(it => it.parent)
    :child => chart.descents.filter(it => it.parent == id).map(it => it.child)
  }

  chart.figures.filter(figure => ids.has(figure.id))
}

// Those who share a child with this person.
pub fn partners(chart: Chart, id: PersonId) -> List<Figure> {
  parents = relatives(chart, id, :child).flat_map(child => relatives(chart, child.id, :parent))
  chart.figures.filter(figure => figure.id != id and parents.has(figure))
}
