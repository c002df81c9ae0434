// The team's panel about one person.
import calls
import icons { Icon }
import widgets/dialog
import ../../src/chart { Figure }
import ../../src/citations { Citation }
import ../../src/dossier { Dossier }
import ../../src/family { Person, PersonId }
import ../../src/publication { Stage }
import ../../src/records { Entry }
import ../../src/workbench { Workbench }
import ./citation_list { CitationList }
import ./dates
import ./kinship { Kinship }
import ./person_forms { PersonEditor }
import ./relative_list { RelativeList }
import ./second_name { SecondName }
import ./standing_badge { StandingBadge }

pub view PersonPanel(bench: Workbench, file: Dossier, on.select: PersonId?) {
  live id = file.entry.id
  live person = file.entry.person

  figure = bench.chart.figures.first_where(it => it.id == @id) else return
  standing = bench.standings.get(@id) else return

  <aside class="card panel selected" aria-label="About {@person.name}">
    <header>
      <hgroup>
        <h2>{@person.name}</h2><SecondName name={@person.second_name}/><p>{@person.place}</p>
      </hgroup>
      <button class="ghost icon" aria-label="Close" on.click={on.select(none)}>
        <Icon name={icons.x}/>
      </button>
    </header>
    <p class="standing"><StandingBadge standing={standing}/>" {standing_badge.reason(standing)}"</p>
    for position, dispute in bench.disputes.filter(it => it.people.has(@id)) key position {
      <p class="alert danger">"In a contradiction: {dispute.conclusion}."</p>
    }
    <Facts person={@person} figure={figure}/>
    <PersonButtons tree_id={bench.id} stage={bench.stage} entry={file.entry}/>
    if figure.is_inferred {
      <section>
        <h3>"How the birth was narrowed"</h3>
        if figure.born.earliest is some(year) {
          <Reasons
            bound="Not before {year}"
            citations={file.earliest_reasons}
            on.select={on.select(value)}
          />
        }
        if figure.born.latest is some(year) {
          <Reasons
            bound="Not after {year}"
            citations={file.latest_reasons}
            on.select={on.select(value)}
          />
        }
      </section>
    }
    for kind in Kinship.all key kind {
      <RelativeList
        bench={bench}
        of={figure}
        links={file.entry.links}
        kind={kind}
        on.select={on.select(value)}
      />
    }
    if not @person.notes.is_blank() {
      <section><h3>"Notes"</h3><p class="notes">{@person.notes}</p></section>
    }
  </aside>
}

view PersonButtons(tree_id: Str, stage: Stage, entry: Entry) {
  live decision = calls.deciding_on(entry)
  var is_editing = false

  <div class="row">
    <button on.click={@is_editing = true}><Icon name={icons.pencil}/>"Edit"</button>
    <button
      class="ghost"
      on.click={
        detail = "Their dates, notes and {entry.links.size.with_noun("link", "links")} will be removed too."
        if await dialog.confirm(
          "Remove {entry.person.name}?",
          detail,
          accept: "Remove them",
          is_destructive: true,
        ) {
          await Server.records.remove_person(tree_id, @decision.seen)
        }
      }
    >
      <Icon name={icons.trash_2}/>"Remove"
    </button>
    if @is_editing {
      <PersonEditor tree_id={tree_id} stage={stage} entry={entry} on.close={@is_editing = false}/>
    }
  </div>
}

view Facts(person: Person, figure: Figure) {
  <dl class="facts">
    <div>
      <dt>"Born"</dt>
      <dd class.inferred={figure.is_inferred}>{dates.span(figure.born)}</dd>
      if figure.is_inferred { <dd>"Entered: {dates.span(person.birth.span())}"</dd> }
      if not person.birth.source.is_blank() { <dd>{person.birth.source}</dd> }
    </div>
    <div>
      <dt>"Died"</dt>
      <dd>{dates.death(figure)}</dd>
      if person.death is some(death) and not death.source.is_blank() { <dd>{death.source}</dd> }
    </div>
  </dl>
}

view Reasons(bound: Str, citations: [Citation], on.select: PersonId) {
  <details>
    <summary>{bound}</summary>
    if citations.all(citation => citation.record is :link(_, _)) {
      <p class="muted">"Nobody is born after this year."</p>
    }
    <CitationList citations={citations} on.select={on.select(value)}/>
  </details>
}
