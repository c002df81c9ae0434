// The team's panel about the whole tree, for when nobody is selected.
import ../../share/ages { oldest_parent, youngest_parent }
import ../../src/workbench { Workbench }

pub view SummaryPanel(bench: Workbench) {
  live safe_count = bench.standings.count((_, standing) => standing.is_public)

  <aside class="card panel" aria-label="About this tree">
    <h2>"About this tree"</h2>
    if not bench.heading.introduction.is_blank() { <p>{bench.heading.introduction}</p> }
    <dl class="facts">
      <div><dt>"People"</dt><dd>"{bench.chart.figures.size}"</dd></div>
      <div>
        <dt>"Births narrowed"</dt><dd>"{bench.chart.figures.count(it => it.is_inferred)}"</dd>
      </div>
      <div><dt>"Safe to show"</dt><dd>"{@safe_count}"</dd></div>
      <div><dt>"Hidden"</dt><dd>"{bench.standings.size - @safe_count}"</dd></div>
    </dl>
    <p class="muted">
      "A parent is taken to be {youngest_parent} to {oldest_parent} years old when a child is born. Select someone to see which records narrow their birth."
    </p>
  </aside>
}
