// The front page, where visitors search and choose a family.
import icons { Icon }
import ../../src/gallery { Hit, ListedFamily, Results }
import ./dates
import ./layout { Shell }
import ./second_name { SecondName }

view HomeScreen(edit search: Text = "") at "/" in Shell {
  live families = await Server.gallery.families()
  live results = await Server.gallery.search(@search)

  <main class="flow">
    <div class="welcome">
      <Icon name={icons.tree_deciduous} class="emblem wide-only"/>
      <p class="greeting"><span lang="ga">"Cé dár díobh thú?"</span></p>
      <h1>"Who are your people?"</h1>
      <p>
        "Family trees pieced together by our genealogists, from parish registers, census returns and headstones."
      </p>
      <input
        type="search"
        aria-label="Search"
        placeholder="Search by name or townland"
        value={edit @search}
      />
    </div>
    if @search.is_blank() {
      <Families families={@families}/>
    } else {
      <SearchResults results={@results}/>
    }
    <p class="muted">
      "To protect the living, we show a person only if their death is recorded, or they were born over a century ago."
    </p>
  </main>
}

view Families(families: [ListedFamily]) {
  <h2>"Families on show"</h2>
  if families.is_empty() {
    <p class="empty">"No trees are on show yet. Please call again."</p>
  }
  <div class="families">
    for family in families {
      <a class="card" href="/families/{family.id}" aria-label={family.heading.title}>
        <small>{family.heading.district}</small>
        <h3>{family.heading.title}</h3>
        <p>{family.heading.introduction}</p>
        <strong>
          "See {family.people_count.with_noun("person", "people")}"<Icon name={icons.arrow_right}/>
        </strong>
      </a>
    }
  </div>
}

view SearchResults(results: Results) {
  <h2 aria-live="polite">"{results.total.with_noun("person", "people")} found"</h2>
  if results.total == 0 {
    <p class="empty">
      "Spellings varied from clerk to clerk. Try part of the name, or a townland."
    </p>
  }
  <ul class="list hits">
    for hit in results.hits key "{hit.tree_id} {hit.figure.id}" { <HitRow hit={hit}/> }
  </ul>
  if results.total > results.hits.size {
    <p>"These are the first {results.hits.size}. Add a word to narrow them down."</p>
  }
}

view HitRow(hit: Hit) {
  <li>
    <div>
      <a href="/families/{hit.tree_id}?person={hit.figure.id}">{hit.figure.name}</a>
      <SecondName name={hit.figure.second_name}/>
      <small>{dates.caption(hit.figure)}</small>
      <small>{hit.tree_title}</small>
    </div>
    if hit.child_count > 0 {
      <span class="badge">"{hit.child_count.with_noun("child", "children")} shown"</span>
    }
  </li>
}
