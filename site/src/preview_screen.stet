// Shows the team a tree as visitors would see it.
import ../../src/family { PersonId }
import ../../src/publication
import ./family_screen { ExhibitView }
import ./layout { Shell }

view PreviewScreen(id: Text, edit person: PersonId? = none) at "/workroom/{id}/preview" in Shell {
  live proposed = await Server.publication.preview(id)

  <title>"Preview"</title>
  <main class="desk">
    <p class="alert warning">
      <span>
        if @proposed is :refused(_) {
          "There's nothing to preview. "
        } else {
          "This is what visitors would see if the tree were released now. "
        }
        <a href="/workroom/{id}?tab=release">"Back to the tree"</a>
      </span>
    </p>
    match @proposed {
      :shown(shown) => <ExhibitView shown={shown} person={edit @person}/>
      :refused(reason) => <p class="empty">{reason}</p>
      :nobody_public => <p class="empty">
        "Nobody is safe to show, so visitors wouldn't see this tree at all."
      </p>
    }
  </main>
}
