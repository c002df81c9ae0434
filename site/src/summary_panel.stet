// The team's panel about the whole tree, for when nobody is selected.
import icons { Icon }
import ../../share/ages { oldest_parent, youngest_parent }
import ../../src/trees
import ../../src/workbench { Workbench }
import ./downloads
import ./heading_forms { HeadingEditor }

pub view SummaryPanel(bench: Workbench) {
  live safe_count = bench.standings.count((_, standing) => standing.is_public)
  var is_editing = false

  <aside class="card panel" aria-label="About this tree">
    <header>
      <h2>"About this tree"</h2>
      <button
        class="ghost icon"
        aria-label="Edit the title and introduction"
        on.click={@is_editing = true}
      >
        <Icon name={icons.pencil}/>
      </button>
    </header>
    if @is_editing {
      <HeadingEditor
        tree_id={bench.id}
        stage={bench.stage}
        heading={bench.heading}
        on.close={@is_editing = false}
      />
    }
    if not bench.heading.introduction.is_blank() { <p>{bench.heading.introduction}</p> }
    <dl class="facts">
      <div><dt>"People"</dt><dd>"{bench.chart.figures.size}"</dd></div>
      <div>
        <dt>"Births narrowed"</dt><dd>"{bench.chart.figures.count(it => it.is_inferred)}"</dd>
      </div>
      <div><dt>"Safe to show"</dt><dd>"{@safe_count}"</dd></div>
      <div><dt>"Hidden"</dt><dd>"{bench.standings.size - @safe_count}"</dd></div>
    </dl>
    <button on.click={downloads.save(bench.heading.title, await Server.trees.download(bench.id))}>
      <Icon name={icons.download}/>"Download GEDCOM, including the living"
    </button>
    <p class="muted">
      "A parent is taken to be {youngest_parent} to {oldest_parent} years old when a child is born. Select someone to see which records narrow their birth."
    </p>
  </aside>
}
