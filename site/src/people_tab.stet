// A tree's people, as a table for the team.
import fields
import extra/data_table { DataTable, Query }
import ../../src/chart { Figure }
import ../../src/family { Name, PersonId }
import ../../src/workbench { Workbench }
import ./dates
import ./second_name { SecondName }
import ./standing_badge { StandingBadge }
import ./table_search { Search }

// The columns for birth and death sort by `born` and `died`, and show the labels.
data PersonRow {
  id: PersonId,
  name: Text,
  second_name: Name?,
  place: Text,
  born: Int?,
  born_label: Text,
  is_inferred: Bool,
  died: Int?,
  died_label: Text,
  children: Int,
  privacy: Text,
  plain: Text = "",
  found_by: Text = "",
}

PersonRow is fields.Fields

fn row_for(figure: Figure, bench: Workbench) -> PersonRow {
  var row = PersonRow {
    id: figure.id,
    name: figure.name,
    second_name: figure.second_name,
    place: figure.place,
    born: figure.born.latest,
    born_label: dates.span(figure.born),
    is_inferred: figure.is_inferred,
    died: figure.died.map(year => Int(year)),
    died_label: dates.death(figure),
    children: bench.chart.descents.count(descent => descent.parent == figure.id),
    privacy: standing_badge.label(bench.standings[figure.id]),
  }

  row.plain = table_search.plain_text([
    row.name,
    row.second_name else "",
    row.place,
    row.born_label,
    row.died_label,
    "{row.children}",
    row.privacy,
  ])
  row
}

pub view PeopleTab(bench: Workbench, on.select: PersonId) {
  var query = Query {}
  live columns = [
    data_table.column("name", "Name", also_shows: ["found_by"]),
    data_table.column("place", "Place"),
    data_table.column("born", "Born"),
    data_table.column("died", "Died"),
    data_table.column("children", "Children"),
    data_table.column("privacy", "Privacy", filter: true),
  ]
  live rows = bench.chart.figures.map(figure => row_for(figure, bench))
  live search = Search(@query.search)
  live searched = @rows.map(row => PersonRow { ..row, found_by: @search.found_by(row.plain) })
  live table = data_table.table(
    @searched,
    row => "{row.id}",
    @columns,
    @query,
    default_sort: "born",
    on.query: @query = value,
  )

  <DataTable table={@table} label="People of this tree" empty="Nobody is in this tree yet.">
    view cell(row, field) {
      match field {
        "name" => <div>
          <button class="link" on.click={on.select(row.id)}>{row.name}</button>
          <SecondName name={row.second_name}/>
        </div>
        "born" => <span class.inferred={row.is_inferred}>{row.born_label}</span>
        "died" => "{row.died_label}"
        "privacy" => if bench.standings.get(row.id) is some(standing) {
          <StandingBadge standing={standing}/>
        }
        else => "{@table.cell_text(row, field)}"
      }
    }
  </DataTable>
}
