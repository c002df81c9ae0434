// A released tree, as visitors see it.
import icons { Icon }
import ../../src/chart { Chart, Figure }
import ../../src/exhibit { Exhibit }
import ../../src/family { PersonId }
import ../../src/gallery
import ./dates
import ./diagram { Diagram }
import ./downloads
import ./kinship { Kinship }
import ./layout { Shell }
import ./person_finder { PersonFinder }
import ./second_name { SecondName }

view FamilyScreen(id: Text, edit person: PersonId? = none) at "/families/{id}" in Shell {
  live shown = await Server.gallery.family(id)

  <title>{@shown.heading.title}</title>
  <main class="desk">
    <ExhibitView shown={@shown} person={edit @person}>
      <button on.click={downloads.save(@shown.heading.title, await Server.gallery.download(id))}>
        <Icon name={icons.download}/>"Download GEDCOM"
      </button>
    </ExhibitView>
  </main>
}

// The children go in the header.
pub view ExhibitView(shown: Exhibit, edit person: PersonId?, children: view() = view() {}) {
  live chosen = shown.chart.figures.first_where(figure => figure.id == @person)

  <header>
    <hgroup><h1>{shown.heading.title}</h1><p>{shown.heading.district}</p></hgroup>
    <div class="finder">
      <PersonFinder
        label="Find a person"
        figures={shown.chart.figures}
        on.pick={@person = value.id}
      />
    </div>
    children()
  </header>
  <div class="desk-top">
    <Diagram chart={shown.chart} selected={@person} on.select={@person = value}/>
    if @chosen is some(figure) {
      <FigurePanel chart={shown.chart} figure={figure} on.select={@person = value}/>
    } else {
      <aside class="card panel" aria-label="About this family">
        <h2>"About this family"</h2>
        <p class="notes">{shown.heading.introduction}</p>
        <p class="muted">
          "Select someone to see their parents and children. Drag the diagram to move around it."
        </p>
      </aside>
    }
  </div>
}

view FigurePanel(chart: Chart, figure: Figure, on.select: PersonId?) {
  <aside class="card panel selected" aria-label="About {figure.name}">
    <header>
      <hgroup>
        <h2>{figure.name}</h2><SecondName name={figure.second_name}/><p>{figure.place}</p>
      </hgroup>
      <button class="ghost icon" aria-label="Close" on.click={on.select(none)}>
        <Icon name={icons.x}/>
      </button>
    </header>
    <dl class="facts">
      <div>
        <dt>"Born"</dt>
        <dd class.inferred={figure.is_inferred}>{dates.span(figure.born)}</dd>
        if figure.is_inferred { <dd>"Worked out from other records"</dd> }
      </div>
      <div><dt>"Died"</dt><dd>{dates.death(figure)}</dd></div>
    </dl>
    for kind in Kinship.all key kind {
      <ShownRelatives
        relatives={kinship.relatives(chart, figure.id, kind)}
        kind={kind}
        on.select={on.select(value)}
      />
    }
  </aside>
}

view ShownRelatives(relatives: [Figure], kind: Kinship, on.select: PersonId) {
  <section aria-label={kind.plural}>
    <h3>"{relatives.size.with_noun(kind.name, kind.plural)} shown"</h3>
    <ul class="relatives">
      for relative in relatives {
        <li>
          <div>
            <button class="link" on.click={on.select(relative.id)}>{relative.name}</button>
            <small>{dates.caption(relative)}</small>
          </div>
        </li>
      }
    </ul>
  </section>
}
