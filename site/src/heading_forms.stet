// The forms for a tree's title, district and introduction.
import editing { Draft }
import router
import ../../src/publication { Stage }
import ../../src/tree { Heading }
import ../../src/trees
import ./layout { Buttons, Field, FormDialog }
import ./stage_badge { OffShowWarning }
import ./text_field { TextField }

pub view NewTreeDialog(on.close) {
  var draft = Draft<Heading>.blank()

  <FormDialog label="Start a tree" on.close={on.close()}>
    <h2>"Start a tree"</h2>
    // A form that edits needs a key to say which record it's for. This one is always for a new
    // tree, so any constant will do.
    <form
      edits={edit @draft}
      key={1}
      on.submit={
        id = await Server.trees.start(form)
        router.push("/workroom/{id}")
      }
    >
      <HeadingFields heading={edit @draft}/>
      <Buttons label="Start the tree" on.cancel={on.close()}/>
    </form>
  </FormDialog>
}

pub view HeadingEditor(tree_id: Str, stage: Stage, heading: Heading, on.close) {
  var draft = Draft.of(heading)

  <FormDialog label="Describe this tree" on.close={on.close()}>
    <h2>"Describe this tree"</h2>
    <OffShowWarning stage={stage}/>
    <form
      edits={edit @draft}
      key={tree_id}
      on.submit={
        await Server.trees.describe(tree_id, form)
        on.close()
      }
    >
      <HeadingFields heading={edit @draft}/>
      <Buttons label="Save" on.cancel={on.close()}/>
    </form>
  </FormDialog>
}

pub view HeadingFields(edit heading: Draft<Heading>) {
  <p class="muted">"Visitors will read these words, so name nobody who may be living."</p>
  <TextField label="Title" value={edit @heading.title} required autofocus/>
  <TextField label="District" value={edit @heading.district} placeholder="Parish and county"/>
  <div><label>"Introduction" <textarea value={edit @heading.introduction}></textarea></label></div>
}
