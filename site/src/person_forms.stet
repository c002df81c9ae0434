// The forms that add a person and correct one.
import editing { Draft }
import ../../src/family { Person, PersonId }
import ../../src/publication { Stage }
import ../../src/records { Entry, Relatives }
import ./layout { Buttons, Field, FormDialog }
import ./stage_badge { OffShowWarning }
import ./text_field { TextField }

pub view NewPersonDialog(tree_id: Str, on.add: PersonId, on.close) {
  var draft = Draft<Person>.blank()

  <FormDialog label="New person" on.close={on.close()}>
    <h2>"New person"</h2>
    <form
      edits={edit @draft}
      key={tree_id}
      on.submit={
        id = await Server.records.add_person(tree_id, Relatives {}, form)
        on.add(id)
      }
    >
      <PersonFields person={edit @draft}/>
      <Buttons label="Add" on.cancel={on.close()}/>
    </form>
  </FormDialog>
}

pub view PersonEditor(tree_id: Str, stage: Stage, entry: Entry, on.close) {
  var draft = Draft.of(entry.person)

  <FormDialog label="Edit a person" on.close={on.close()}>
    <h2>"Edit {entry.person.name}"</h2>
    <OffShowWarning stage={stage}/>
    <form
      edits={edit @draft}
      key={entry.id}
      on.submit={
        await Server.records.edit_person(tree_id, entry.id, form)
        on.close()
      }
    >
      <PersonFields person={edit @draft}/>
      <Buttons label="Save" on.cancel={on.close()}/>
    </form>
  </FormDialog>
}

pub view PersonFields(edit person: Draft<Person>) {
  <div class="fields">
    <TextField label="Name" value={edit @person.name} required autofocus autocomplete="off"/>
    <TextField label="Also known as" value={edit @person.second_name} autocomplete="off"/>
    <TextField label="Townland or place" value={edit @person.place}/>
  </div>
  <div class="fields">
    <Field label="Earliest birth year" value={edit @person.birth.earliest} inputmode="numeric"/>
    <Field label="Latest birth year" value={edit @person.birth.latest} inputmode="numeric"/>
    <TextField label="Source for the birth" value={edit @person.birth.source}/>
    <small class="muted">
      "For a known year, enter it twice. Leave blank what no record gives."
    </small>
  </div>
  <label><input type="checkbox" checked={edit @person.death}/>"A death is recorded"</label>
  if @person.death.is_on() {
    <div class="fields">
      <Field label="Year of death" value={edit @person.death.year} inputmode="numeric"/>
      <TextField label="Source for the death" value={edit @person.death.source}/>
      <small class="muted">
        "A recorded death makes this person safe to show, even with no year."
      </small>
    </div>
  }
  <div><label>"Notes for the team" <textarea value={edit @person.notes}></textarea></label></div>
}
