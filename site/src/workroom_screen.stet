// The team's list of trees.
import icons { Icon }
import extra/data_table { DataTable }
import ../../src/account
import ../../src/samples
import ../../src/trees { ListedTree }
import ./heading_forms { NewTreeDialog }
import ./import_dialog { ImportDialog }
import ./layout { Shell }
import ./stage_badge { StageBadge }
import ./table_search { searchable }

view WorkroomScreen() at "/workroom" in Shell {
  live listed = await Server.trees.list()
  live me = await Server.account.me()
  var is_starting = false
  var is_importing = false

  <title>"Workroom"</title>
  <main class="flow">
    <header>
      <hgroup>
        <h1>"Workroom"</h1>
        <p>"Only the team sees these trees in full."</p>
      </hgroup>
      <button on.click={@is_importing = true}><Icon name={icons.file_up}/>"Import GEDCOM"</button>
      <button class="primary" on.click={@is_starting = true}>
        <Icon name={icons.plus}/>"New tree"
      </button>
    </header>
    if @listed.is_empty() {
      <NoTrees is_archivist={@me?.is_archivist == true}/>
    } else {
      <TreeTable listed={@listed}/>
    }
    if @is_starting { <NewTreeDialog on.close={@is_starting = false}/> }
    if @is_importing { <ImportDialog on.close={@is_importing = false}/> }
  </main>
}

view NoTrees(is_archivist: Bool) {
  <div class="empty">
    <Icon name={icons.sprout}/>
    <h2>"No trees yet"</h2>
    <p>"Start one, and enter whatever the records give. Missing dates are expected."</p>
    if is_archivist {
      <button on.click={await Server.samples.load()}>"Load three sample trees"</button>
    }
  </div>
}

fn records_label(tree: ListedTree) -> Text {
  match tree.contradiction_count {
    0 => Text("Consistent")
    else => tree.contradiction_count.with_noun("contradiction", "contradictions")
  }
}

fn cells_of(tree: ListedTree) -> List<Text> {
  counts = "{tree.people_count} {tree.hidden_count}"
  [tree.title, tree.district, counts, records_label(tree), stage_badge.label(tree.stage)]
}

// The last two columns sort by the tree's fields, and show labels.
view TreeTable(listed: List<ListedTree>) {
  live columns = [
    data_table.column("row.title", "Tree", also_shows: ["found_by"]),
    data_table.column("row.district", "District"),
    data_table.column("row.people_count", "People"),
    data_table.column("row.hidden_count", "Hidden"),
    data_table.column("row.contradiction_count", "Records"),
    data_table.column("row.stage", "Release"),
  ]
  live shown = searchable(listed, tree => tree.id, cells_of, @columns, default_sort: "row.title")

  <DataTable table={@shown.table} label="Trees">
    view cell(found, field) {
      tree = found.row
      match field {
        "row.title" => <a class="row-link" href="/workroom/{tree.id}">{tree.title}</a>
        "row.contradiction_count" => if tree.contradiction_count == 0 {
          {records_label(tree)}
        } else {
          <span class="badge danger">{records_label(tree)}</span>
        }
        "row.stage" => <StageBadge stage={tree.stage}/>
        else => "{@shown.table.cell_text(found, field)}"
      }
    }
  </DataTable>
}
