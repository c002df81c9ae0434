// The team's list of trees.
import icons { Icon }
import extra/data_table
import ../../src/account
import ../../src/samples
import ../../src/trees { ListedTree }
import ./heading_forms { NewTreeDialog }
import ./layout { Shell }
import ./stage_badge { StageBadge }

view WorkroomScreen() at "/workroom" in Shell {
  live listed = await Server.trees.list()
  live me = await Server.account.me()
  var is_starting = false

  <title>"Workroom"</title>
  <main class="flow">
    <header>
      <hgroup>
        <h1>"Workroom"</h1>
        <p>"Only the team sees these trees in full."</p>
      </hgroup>
      <button class="primary" on.click={@is_starting = true}>
        <Icon name={icons.plus}/>"New tree"
      </button>
    </header>
    if @listed.is_empty() {
      <NoTrees is_archivist={@me?.is_archivist == true}/>
    } else {
      <TreeTable listed={@listed}/>
    }
    if @is_starting { <NewTreeDialog on.close={@is_starting = false}/> }
  </main>
}

view NoTrees(is_archivist: Bool) {
  <div class="empty">
    <Icon name={icons.sprout}/>
    <h2>"No trees yet"</h2>
    <p>"Start one, and enter whatever the records give. Missing dates are expected."</p>
    if is_archivist {
      <button on.click={await Server.samples.load()}>"Load three sample trees"</button>
    }
  </div>
}

view TreeTable(listed: List<ListedTree>) {
  live columns = [
    data_table.column("title", "Tree"),
    data_table.column("district", "District"),
    data_table.column("people_count", "People"),
    data_table.column("hidden_count", "Hidden"),
    data_table.column("contradiction_count", "Records"),
    data_table.column("stage", "Release"),
  ]
  live table = data_table.table(listed, row => row.id, @columns, default_sort: "title")

  <data_table.DataTable table={@table} label="Trees">
    view cell(row, field) {
      match field {
        "title" => <a class="row-link" href="/workroom/{row.id}">{row.title}</a>
        "contradiction_count" => if row.contradiction_count == 0 {
          "Consistent"
        } else {
          <span class="badge danger">
            {row.contradiction_count.with_noun("contradiction", "contradictions")}
          </span>
        }
        "stage" => <StageBadge stage={row.stage}/>
        else => "{@table.cell_text(row, field)}"
      }
    }
  </data_table.DataTable>
}
