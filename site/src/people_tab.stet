// A tree's people, as a table for the team.
import fields
import extra/data_table { DataTable }
import ../../share/names
import ../../src/chart { Figure }
import ../../src/family { Name, PersonId }
import ../../src/workbench { Workbench }
import ./dates
import ./second_name { SecondName }
import ./standing_badge { StandingBadge }
import ./table_search { searchable }

// The columns for birth and death sort by `born` and `died`, and show the labels.
data PersonRow {
  id: PersonId,
  name: Text,
  second_name: Name?,
  place: Text,
  born: Int?,
  born_label: Text,
  is_inferred: Bool,
  died: Int?,
  died_label: Text,
  children: Int,
  privacy: Text,
}

PersonRow is fields.Fields

fn row_for(figure: Figure, bench: Workbench) -> PersonRow {
  PersonRow {
    id: figure.id,
    name: figure.name,
    second_name: figure.second_name,
    place: figure.place,
    born: figure.born.latest,
    born_label: dates.span(figure.born),
    is_inferred: figure.is_inferred,
    died: figure.died.map(year => Int(year)),
    died_label: dates.death(figure),
    children: bench.chart.descents.count(descent => descent.parent == figure.id),
    privacy: standing_badge.label(bench.standings[figure.id]),
  }
}

fn cells_of(row: PersonRow) -> List<Text> {
  person = names.of_person(row.name, row.second_name, row.place)
  [person, row.born_label, row.died_label, "{row.children}", row.privacy]
}

pub view PeopleTab(bench: Workbench, on.select: PersonId) {
  live columns = [
    data_table.column("row.name", "Name", also_shows: ["found_by"]),
    data_table.column("row.place", "Place"),
    data_table.column("row.born", "Born"),
    data_table.column("row.died", "Died"),
    data_table.column("row.children", "Children"),
    data_table.column("row.privacy", "Privacy", filter: true),
  ]
  live rows = bench.chart.figures.map(figure => row_for(figure, bench))
  live people = searchable(@rows, row => "{row.id}", cells_of, @columns, default_sort: "row.born")

  <DataTable table={@people.table} label="People of this tree" empty="Nobody is in this tree yet.">
    view cell(found, field) {
      row = found.row
      match field {
        "row.name" => <div>
          <button class="link" on.click={on.select(row.id)}>{row.name}</button>
          <SecondName name={row.second_name}/>
        </div>
        "row.born" => <span class.inferred={row.is_inferred}>{row.born_label}</span>
        "row.died" => "{row.died_label}"
        "row.privacy" => if bench.standings.get(row.id) is some(standing) {
          <StandingBadge standing={standing}/>
        }
        else => "{@people.table.cell_text(found, field)}"
      }
    }
  </DataTable>
}
