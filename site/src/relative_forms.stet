// Giving someone a parent or a child, who may be new or already in the tree.
import calls
import editing { Draft }
import widgets/tabs
import ../../src/chart { Chart, Figure }
import ../../src/family { Link, Person, PersonId, Source }
import ../../src/records { Relatives }
import ../../src/workbench { Workbench }
import ./dates
import ./kinship { Kinship }
import ./layout { Buttons, Field, FormDialog }
import ./person_finder { PersonFinder }
import ./person_forms { PersonFields }

pub view RelativeDialog(bench: Workbench, of: Figure, kind: Kinship, on.close) {
  var is_new = true

  <FormDialog label="New {kind.name}" on.close={on.close()}>
    <h2>"A {kind.name} of {of.name}"</h2>
    <tabs.Tabs
      id="relative"
      aria-label="Who"
      items={[true, false]}
      selected={@is_new}
      on.select={@is_new = value}
    >
      view label(is_for_new) {
        if is_for_new { "Someone new" } else { "Someone in this tree" }
      }
    </tabs.Tabs>
    <tabs.Panel id="relative">
      // Both forms stay drawn, so that each keeps its typing.
      <div hidden={not @is_new}>
        <NewRelativeForm bench={bench} of={of.id} kind={kind} on.close={on.close()}/>
      </div>
      <div hidden={@is_new}>
        <LinkForm bench={bench} of={of.id} kind={kind} on.close={on.close()}/>
      </div>
    </tabs.Panel>
  </FormDialog>
}

view NewRelativeForm(bench: Workbench, of: PersonId, kind: Kinship, on.close) {
  var draft = Draft<Person>.blank()
  live partners = kinship.partners(bench.chart, of)

  fn add(person: Person, other_parent: PersonId?, link_source: Source) {
    var relatives = Relatives { source: link_source }
    if kind is :parent { relatives.child = of } else { relatives.parents.push(of) }
    if other_parent is some(other) { relatives.parents.push(other) }
    _ = await Server.records.add_person(bench.id, relatives, person)
    await on.close()
  }

  <form edits={edit @draft} key={of} on.submit={await add(form)}>
    <PersonFields person={edit @draft}/>
    <div class="fields">
      if kind is :child and not @partners.is_empty() {
        <div>
          <label>
            "Other parent"
            <select name="other_parent">
              <option value="">"Not known"</option>
              for partner in @partners { <option value="{partner.id}">{partner.name}</option> }
            </select>
          </label>
        </div>
      }
      <Field label="Source for the link" name="link_source"/>
    </div>
    <Buttons label="Add" on.cancel={on.close()}/>
  </form>
}

view LinkForm(bench: Workbench, of: PersonId, kind: Kinship, on.close) {
  var chosen: Figure? = none
  live linked = kinship.relatives(bench.chart, of, kind)
  live others = bench.chart.figures.filter(figure => figure.id != of and not @linked.has(figure))

  fn add(source: Source) {
    other = @chosen?.id else fail calls.invalid("Choose whom to link.")
    (parent, child) = if kind is :parent { (other, of) } else { (of, other) }
    await Server.records.add_link(bench.id, Link { parent, child, source })
    await on.close()
  }

  // allow(unchecked-edit): This only adds a link, and its fields start blank.
  <form on.submit={await add(form)}>
    <PersonFinder label="Find the {kind.name}" figures={@others} on.pick={@chosen = value}/>
    if @chosen is some(chosen) {
      <p role="status"><strong>{chosen.name}</strong>" {dates.caption(chosen)}"</p>
    }
    <div class="fields"><Field label="Source for the link" name="source"/></div>
    <Buttons label="Link" on.cancel={on.close()}/>
  </form>
}
