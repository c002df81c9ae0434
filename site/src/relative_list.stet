// The team's list of someone's parents or children.
import calls
import icons { Icon }
import widgets/dialog
import ../../src/chart { Figure }
import ../../src/family { Link, PersonId }
import ../../src/records
import ../../src/workbench { Workbench }
import ./dates
import ./kinship { Kinship }
import ./relative_forms { RelativeDialog }

// `links` are all of this person's.
pub view RelativeList(
  bench: Workbench,
  of: Figure,
  links: [Link],
  kind: Kinship,
  on.select: PersonId,
) {
  live relatives = kinship.relatives(bench.chart, of.id, kind)
  var is_adding = false

  <section aria-label={kind.plural}>
    <div class="row">
      <h3>{@relatives.size.with_noun(kind.name, kind.plural)}</h3>
      if kind is :child or @relatives.size < 2 {
        <button class="ghost small end" on.click={@is_adding = true}>
          <Icon name={icons.plus}/>"Add a {kind.name}"
        </button>
      }
    </div>
    <ul class="relatives">
      for relative in @relatives {
        ends = if kind is :parent { (relative.id, of.id) } else { (of.id, relative.id) }
        link = links.first_where(it => (it.parent, it.child) == ends) else continue
        <RelativeRow
          tree_id={bench.id}
          relative={relative}
          link={link}
          on.select={on.select(relative.id)}
        />
      }
    </ul>
    if @is_adding {
      <RelativeDialog bench={bench} of={of} kind={kind} on.close={@is_adding = false}/>
    }
  </section>
}

view RelativeRow(tree_id: Str, relative: Figure, link: Link, on.select) {
  live decision = calls.deciding_on(link)

  <li>
    <div>
      <button class="link" on.click={on.select()}>{relative.name}</button>
      <small>{dates.caption(relative)}</small>
      if not link.source.is_blank() { <small>"Source: {link.source}"</small> }
    </div>
    <button
      class="ghost small"
      aria-label="Unlink {relative.name}"
      on.click={
        if await dialog.confirm(
          "Unlink {relative.name}?",
          "Both people stay in the tree.",
          accept: "Unlink them",
        ) {
          await Server.records.remove_link(tree_id, @decision.seen)
        }
      }
    >
      "Unlink"
    </button>
  </li>
}
