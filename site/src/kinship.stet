// Finds someone's relatives in a chart, with the eldest first.
import ../../src/chart { Chart, Figure }
import ../../src/family { PersonId }

pub table Kinship | plural: Str {
  parent          | "parents"
  child           | "children"
}

pub fn relatives(chart: Chart, id: PersonId, kind: Kinship) -> List<Figure> {
  ids = step(chart, [id], kind)
  chart.figures.filter(figure => ids.has(figure.id))
}

// Those who share a child with this person.
pub fn partners(chart: Chart, id: PersonId) -> List<Figure> {
  ids = step(chart, step(chart, [id], :child), :parent)
  chart.figures.filter(figure => figure.id != id and ids.has(figure.id))
}

// Someone with their grandparents, parents, brothers, sisters, partners, children and
// grandchildren.
pub fn close_family(chart: Chart, id: PersonId) -> Chart {
  (parents, children) = (step(chart, [id], :parent), step(chart, [id], :child))
  descendants = children + step(chart, children, :child)
  own_generation = [id] + step(chart, parents, :child)

  // Whoever is shown with one parent is shown with both.
  ids = Set.of(
    own_generation + descendants + step(chart, parents + own_generation + descendants, :parent)
  )
  Chart {
    figures: chart.figures.filter(figure => ids.has(figure.id)),
    descents: chart.descents.filter(it => ids.has(it.parent) and ids.has(it.child)),
  }
}

fn step(chart: Chart, from: [PersonId], kind: Kinship) -> List<PersonId> {
  match kind {
    :parent => chart.descents.filter(it => from.has(it.child)).map(it => it.parent)
    :child => chart.descents.filter(it => from.has(it.parent)).map(it => it.child)
  }
}
