// Bringing in a tree from a GEDCOM file.
import editing { Draft }
import fields
import icons { Icon }
import router
import uploads
import extra/data_table { DataTable, Query }
import ../../src/imports { Summary }
import ../../src/tree { Heading }
import ./heading_forms { HeadingFields }
import ./layout { FormDialog }
import ./table_search { searchable }

// A file that the server has looked over and would accept.
data Candidate { file: File, name: Text, summary: Summary }

pub view ImportDialog(on.close) {
  var candidate: Candidate? = none
  var draft = Draft<Heading>.blank()

  action look_over(file: File) {
    restart if running

    @candidate = none
    for entry in copy uploads.queue { uploads.cancel(entry.id) }
    summary = await uploads.send(file, () => await Server.imports.look_over(file)) else return
    @candidate = Candidate { file, name: Files.name(file), summary }
  }

  fn confirm(heading: Heading) {
    chosen = @candidate else return
    id = await Server.imports.confirm(chosen.file, heading)
    router.push("/workroom/{id}")
  }

  <FormDialog label="Import a tree" on.close={on.close()}>
    <h2>"Import a tree"</h2>
    <uploads.DropZone
      class="import-file row"
      on.files={if value.first() is some(file) { look_over(file) }}
    >
      <uploads.FileButton
        accept=".ged"
        multiple={false}
        on.files={if value.first() is some(file) { look_over(file) }}
      >
        <Icon name={icons.file_up}/>"Choose a GEDCOM file"
      </uploads.FileButton>
      <span class="muted">{@candidate?.name else "It can have up to 1,000 people, in 20 MB."}</span>
    </uploads.DropZone>
    <uploads.UploadList/>
    if @candidate is some(chosen) { <Findings summary={chosen.summary}/> }
    // A form that edits needs a key to say which record it's for. This one is always for the
    // imported tree, so any constant will do.
    <form edits={edit @draft} key={2} on.submit={await confirm(form)}>
      <HeadingFields heading={edit @draft}/>
      <footer>
        <button type="button" on.click={on.close()}>"Cancel"</button>
        <button class="primary" disabled={@candidate is none}>"Import the tree"</button>
      </footer>
    </form>
  </FormDialog>
}

view Findings(summary: Summary) {
  <dl class="facts findings">
    <div><dt>"People"</dt><dd>{summary.people_count.with_commas()}</dd></div>
    <div><dt>"Links"</dt><dd>{summary.link_count.with_commas()}</dd></div>
    <div><dt>"Contradictions"</dt><dd>{summary.contradiction_count.with_commas()}</dd></div>
    <div><dt>"Warnings"</dt><dd>{summary.warnings.size.with_commas()}</dd></div>
  </dl>
  if not summary.warnings.is_empty() { <WarningTable summary={summary}/> }
  if not summary.skipped.is_empty() {
    <p class="skipped">
      "Skipped: {summary.skipped.map(it => "{it.count.with_commas()} {it.tag}").join(", ")}"
    </p>
  }
}

data WarningRow { position: Int, line: Int, person: Text, message: Text }

WarningRow is fields.Fields

fn rows_for(summary: Summary) -> List<WarningRow> {
  List.filled_by(summary.warnings.size, position => {
    it = summary.warnings[position]
    WarningRow { position, line: it.line, person: it.person, message: it.message }
  })
}

fn cells_of(row: WarningRow) -> List<Text> { ["{row.line}", row.person, row.message] }

view WarningTable(summary: Summary) {
  live columns = [
    data_table.column("row.line", "Line"),
    data_table.column("row.person", "Person", cell_class: "wraps", also_shows: ["found_by"]),
    data_table.column("row.message", "Warning", cell_class: "wraps"),
  ]
  live rows = rows_for(summary)
  live warnings = searchable(
    @rows,
    row => "{row.position}",
    cells_of,
    @columns,
    default_sort: "row.line",
    first_query: Query { page_size: 5 },
  )

  <DataTable table={@warnings.table} label="Warnings"/>
}
