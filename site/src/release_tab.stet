// Where an archivist looks over a tree, and releases or withdraws it.
import calls
import icons { Icon }
import locale
import router
import widgets/dialog
import widgets/toasts
import ../../src/chart { Figure }
import ../../src/family { PersonId }
import ../../src/publication { LastRelease, Status }
import ../../src/releases { Edition }
import ../../src/tree { Heading }
import ../../src/workbench { Workbench }
import ./dates
import ./second_name { SecondName }
import ./standing_badge

pub view ReleaseTab(bench: Workbench, on.select: PersonId) {
  live loaded = Server.publication.status(bench.id)

  status = @loaded else return

  <div class="stack">
    if status.last_release is some(last) {
      <CurrentRelease tree_id={bench.id} last={last} may_decide={status.may_decide}/>
    }
    if bench.stage is not :released {
      <NextRelease bench={bench} status={status} on.select={on.select(value)}/>
    }
    if status.obstacle is none and not status.kept_hidden.is_empty() {
      <KeptHidden bench={bench} figures={status.kept_hidden} on.select={on.select(value)}/>
    }
    if bench.stage is :unreleased and status.may_decide {
      <DeleteButton title={bench.heading.title} edition={status.edition}/>
    }
  </div>
}

view CurrentRelease(tree_id: Str, last: LastRelease, may_decide: Bool) {
  <article class="card stack">
    <h2>"Visitors can see {last.shown_count.with_noun("person", "people")}"</h2>
    <p class="muted">
      "{last.archivist} released this tree on {locale.date_time(last.at)}. Later changes wait for another release, but whatever has been taken back, and anyone who may now be living, is hidden at once."
    </p>
    if last.off_show_count > 0 {
      <p class="alert warning off-show">
        "{last.off_show_count.with_noun("released person is", "released people are")} off show for an edit of their own."
      </p>
    }
    <div class="row">
      if last.shown_count > 0 {
        <a class="button" href="/families/{tree_id}">"Open the public page"</a>
      }
      if may_decide {
        // This is away from where Release appears, so that a double click can't press both.
        <button
          class="end"
          on.click={
            await Server.releases.withdraw(tree_id)
            toasts.show("The tree has been withdrawn.")
          }
        >
          <Icon name={icons.eye_off}/>"Withdraw"
        </button>
      }
    </div>
  </article>
}

view NextRelease(bench: Workbench, status: Status, on.select: PersonId) {
  live decision = calls.deciding_on(status.edition)

  <article class="card stack">
    if status.obstacle is some(obstacle) {
      <h2>"Not ready to release"</h2>
      <p class="alert warning">{obstacle}</p>
    } else {
      <h2>"Ready to release"</h2>
      <p class="muted">"The records agree."</p>
      <div class="row">
        <a class="button" href="/workroom/{bench.id}/preview">
          <Icon name={icons.eye}/>"Preview as a visitor"
        </a>
        if status.may_decide {
          <button
            class="primary"
            on.click={
              await Server.releases.release(@decision.seen)
              toasts.show("The tree has been released.", kind: :success)
            }
          >
            "Release to the public"
          </button>
        } else {
          <p>"Only an archivist can release it."</p>
        }
      </div>
      if status.last_release is not none {
        <p class="muted">"What follows includes all that a release would bring back."</p>
      }
      <NewToVisitors bench={bench} status={status} on.select={on.select(value)}/>
    }
  </article>
}

// What the archivist has to check, since any of it could name someone who is living. The youngest
// come first, since a mistake about them is the likeliest to do harm.
view NewToVisitors(bench: Workbench, status: Status, on.select: PersonId) {
  if status.new_heading is some(heading) { <NewHeading heading={heading}/> }
  if not status.altered.is_empty() {
    <h3>"{status.altered.size.with_noun("person", "people")} would be shown differently"</h3>
    <ul class="list altered">
      <FigureRows bench={bench} figures={status.altered.reversed()} on.select={on.select(value)}/>
    </ul>
  }
  <h3>"{status.newly_public.size.with_noun("person", "people")} would become public"</h3>
  <ul class="list newly-public">
    <FigureRows
      bench={bench}
      figures={status.newly_public.reversed()}
      on.select={on.select(value)}
    />
  </ul>
}

view NewHeading(heading: Heading) {
  <h3>"The tree would be introduced like this"</h3>
  <blockquote>
    <strong>{heading.title}</strong>
    <div>{heading.district}</div>
    <div class="notes">{heading.introduction}</div>
  </blockquote>
}

view KeptHidden(bench: Workbench, figures: [Figure], on.select: PersonId) {
  <article class="card stack">
    <h2>
      "{figures.size.with_noun("person is", "people are")} hidden for now, but may appear later"
    </h2>
    <p class="muted">
      "In a released tree, they appear by themselves once their birth is over a century ago. Check that their names and places give away nobody who may be living."
    </p>
    <ul class="list kept-hidden">
      <FigureRows bench={bench} figures={figures} on.select={on.select(value)}/>
    </ul>
  </article>
}

view FigureRows(bench: Workbench, figures: [Figure], on.select: PersonId) {
  for figure in figures {
    <li>
      <div>
        <button class="link" on.click={on.select(figure.id)}>{figure.name}</button>
        <SecondName name={figure.second_name}/>
        <small>{dates.caption(figure)}</small>
      </div>
      if bench.standings.get(figure.id) is some(standing) {
        <span class="muted">{standing_badge.reason(standing)}</span>
      }
    </li>
  }
}

view DeleteButton(title: Str, edition: Edition) {
  live decision = calls.deciding_on(edition)

  <div class="row">
    <button
      class="ghost"
      on.click={
        detail = "Its people, records and history will be gone for good."
        if await dialog.confirm(
          "Delete {title}?",
          detail,
          accept: "Delete it",
          is_destructive: true,
        ) {
          await Server.releases.delete_tree(@decision.seen)
          router.replace("/workroom")
        }
      }
    >
      <Icon name={icons.trash_2}/>"Delete this tree"
    </button>
  </div>
}
