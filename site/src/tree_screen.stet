// Where the team works on one tree.
import icons { Icon }
import widgets/tabs
import ../../src/dossier
import ../../src/family { PersonId }
import ../../src/workbench { Workbench }
import ./contradictions_tab { ContradictionsTab }
import ./diagram { Diagram, Marks }
import ./history_tab { HistoryTab }
import ./layout { Shell }
import ./people_tab { PeopleTab }
import ./person_finder { PersonFinder }
import ./person_forms { NewPersonDialog }
import ./person_panel { PersonPanel }
import ./release_tab { ReleaseTab }
import ./stage_badge { StageBadge }
import ./summary_panel { SummaryPanel }

table Tab        | label: Str {
  diagram        | "Diagram"
  people         | "People"
  contradictions | "Contradictions"
  release        | "Release"
  history        | "History"
}

view TreeScreen(
  id: Text,
  edit tab: Tab = :diagram,
  edit person: PersonId? = none,
) at "/workroom/{id}" in Shell {
  live bench = await Server.workbench.open(id)
  live file = await Server.dossier.open(id, @person)

  <title>{@bench.heading.title}</title>
  <main class="desk">
    <TreeHeader bench={@bench} on.select={@person = value}/>
    <tabs.Tabs
      id="tree"
      aria-label="Views"
      items={Tab.all}
      selected={@tab}
      on.select={@tab = value}
    >
      view label(item) {
        {item.label}
        if item is :contradictions and not @bench.disputes.is_empty() {
          " "<span class="badge danger">"{@bench.disputes.size}"</span>
        }
      }
    </tabs.Tabs>
    <div class="desk-top">
      <tabs.Panel id="tree">
        match @tab {
          :diagram => <TeamDiagram bench={@bench} person={edit @person}/>
          :people => <PeopleTab bench={@bench} on.select={@person = value}/>
          :release => <ReleaseTab bench={@bench} on.select={@person = value}/>
          :history => <HistoryTab tree_id={id}/>
          :contradictions => <ContradictionsTab
            disputes={@bench.disputes}
            on.select={@person = value}
          />
        }
      </tabs.Panel>
      if @file is some(file) {
        <PersonPanel key={file.entry.id} bench={@bench} file={file} on.select={@person = value}/>
      } else {
        <SummaryPanel bench={@bench}/>
      }
    </div>
  </main>
}

view TreeHeader(bench: Workbench, on.select: PersonId) {
  var is_adding = false

  <header>
    <hgroup>
      <h1>{bench.heading.title}</h1>
      <p><StageBadge stage={bench.stage}/>" {bench.heading.district}"</p>
    </hgroup>
    <div class="finder">
      <PersonFinder
        label="Find a person"
        figures={bench.chart.figures}
        on.pick={on.select(value.id)}
      />
    </div>
    <button class="primary" on.click={@is_adding = true}>
      <Icon name={icons.user_plus}/>"Add a person"
    </button>
  </header>
  if @is_adding {
    <NewPersonDialog
      tree_id={bench.id}
      on.add={
        @is_adding = false
        on.select(value)
      }
      on.close={@is_adding = false}
    />
  }
}

view TeamDiagram(bench: Workbench, edit person: PersonId?) {
  live marks = Marks {
    hidden: Set.of(bench.standings.keys().filter(id => not bench.standings[id].is_public)),
    disputed: bench.disputes.flat_map(dispute => dispute.citations.map(it => it.record)),
  }

  if bench.chart.figures.is_empty() {
    <div class="empty">
      <Icon name={icons.sprout}/>
      <h2>"Nobody is in this tree yet"</h2>
      <p>"Add the person you know most about, and then their parents and children."</p>
    </div>
  } else {
    <Diagram chart={bench.chart} selected={@person} marks={@marks} on.select={@person = value}>
      <span><span class="swatch withheld"></span>"Hidden from visitors"</span>
      <span><span class="swatch disputed"></span>"In a contradiction"</span>
    </Diagram>
  }
}
