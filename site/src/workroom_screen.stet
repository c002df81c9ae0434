// The team's list of trees.
import fields
import icons { Icon }
import extra/data_table { Query }
import ../../src/account
import ../../src/samples
import ../../src/trees { ListedTree }
import ./heading_forms { NewTreeDialog }
import ./import_dialog { ImportDialog }
import ./layout { Shell }
import ./stage_badge { StageBadge }
import ./table_search { Search }

view WorkroomScreen() at "/workroom" in Shell {
  live listed = await Server.trees.list()
  live me = await Server.account.me()
  var is_starting = false
  var is_importing = false

  <title>"Workroom"</title>
  <main class="flow">
    <header>
      <hgroup>
        <h1>"Workroom"</h1>
        <p>"Only the team sees these trees in full."</p>
      </hgroup>
      <button on.click={@is_importing = true}><Icon name={icons.file_up}/>"Import GEDCOM"</button>
      <button class="primary" on.click={@is_starting = true}>
        <Icon name={icons.plus}/>"New tree"
      </button>
    </header>
    if @listed.is_empty() {
      <NoTrees is_archivist={@me?.is_archivist == true}/>
    } else {
      <TreeTable listed={@listed}/>
    }
    if @is_starting { <NewTreeDialog on.close={@is_starting = false}/> }
    if @is_importing { <ImportDialog on.close={@is_importing = false}/> }
  </main>
}

view NoTrees(is_archivist: Bool) {
  <div class="empty">
    <Icon name={icons.sprout}/>
    <h2>"No trees yet"</h2>
    <p>"Start one, and enter whatever the records give. Missing dates are expected."</p>
    if is_archivist {
      <button on.click={await Server.samples.load()}>"Load three sample trees"</button>
    }
  </div>
}

// The last two columns sort by the tree's fields, and show the labels.
data TreeRow { tree: ListedTree, records_label: Text, plain: Text, found_by: Text = "" }

TreeRow is fields.Fields

fn row_for(tree: ListedTree) -> TreeRow {
  records_label = match tree.contradiction_count {
    0 => Text("Consistent")
    else => tree.contradiction_count.with_noun("contradiction", "contradictions")
  }

  stage_label = stage_badge.label(tree.stage)
  counts = "{tree.people_count} {tree.hidden_count}"
  plain = table_search.plain_text([tree.title, tree.district, counts, records_label, stage_label])
  TreeRow { tree, records_label, plain }
}

view TreeTable(listed: List<ListedTree>) {
  var query = Query {}
  live columns = [
    data_table.column("tree.title", "Tree", also_shows: ["found_by"]),
    data_table.column("tree.district", "District"),
    data_table.column("tree.people_count", "People"),
    data_table.column("tree.hidden_count", "Hidden"),
    data_table.column("tree.contradiction_count", "Records"),
    data_table.column("tree.stage", "Release"),
  ]
  live rows = listed.map(row_for)
  live search = Search(@query.search)
  live searched = @rows.map(row => TreeRow { ..row, found_by: @search.found_by(row.plain) })
  live table = data_table.table(
    @searched,
    row => row.tree.id,
    @columns,
    @query,
    default_sort: "tree.title",
    on.query: @query = value,
  )

  <data_table.DataTable table={@table} label="Trees">
    view cell(row, field) {
      match field {
        "tree.title" => <a class="row-link" href="/workroom/{row.tree.id}">{row.tree.title}</a>
        "tree.contradiction_count" => if row.tree.contradiction_count == 0 {
          {row.records_label}
        } else {
          <span class="badge danger">{row.records_label}</span>
        }
        "tree.stage" => <StageBadge stage={row.tree.stage}/>
        else => "{@table.cell_text(row, field)}"
      }
    }
  </data_table.DataTable>
}
