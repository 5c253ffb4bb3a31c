// A teacher's forms for the words of a routine.
import editing { Draft }
import router
import widgets/dialog { AlertDialog }
import ../../share/figures { Dance }
import ../../share/plans { Entry, Heading }
import ../../src/drafts
import ./choice_fields { DanceField, LevelField }
import ./layout { DialogButtons, Field }

pub view NewRoutineDialog(on.close) {
  var dance = Dance.waltz
  var draft = Draft<Heading>.blank()

  <AlertDialog class="form-dialog" aria-label="Start a routine" on.close={on.close()}>
    <form
      edits={edit @draft}
      key={1}
      on.submit={
        id = await Server.drafts.start(@dance, form)
        router.push("/builder/{id}")
      }
    >
      <h2>"Start a routine"</h2>
      <DanceField dance={edit @dance}/>
      <HeadingFields heading={edit @draft}/>
      <DialogButtons accept="Start arranging" on.cancel={on.close()}/>
    </form>
  </AlertDialog>
}

pub view HeadingDialog(id: Text, heading: Heading, on.close) {
  var draft = Draft.of(heading)

  <AlertDialog class="form-dialog" aria-label="Routine details" on.close={on.close()}>
    <form
      edits={edit @draft}
      key={id}
      on.submit={
        await Server.drafts.set_heading(id, form)
        on.close()
      }
    >
      <h2>"Routine details"</h2>
      <HeadingFields heading={edit @draft}/>
      <DialogButtons accept="Save" on.cancel={on.close()}/>
    </form>
  </AlertDialog>
}

pub view CueForm(id: Text, entry: Entry, on.close) {
  var draft = Draft.of(entry.cue)

  <form
    class="row"
    edits={edit @draft}
    key={entry.id}
    on.submit={
      await Server.drafts.set_cue(id, entry.id, form)
      on.close()
    }
  >
    <div>
      <input
        aria-label="Cue"
        placeholder="A word for students, such as “into the corner”"
        value={edit @draft}
        autofocus
      />
    </div>
    <button>"Save cue"</button>
    <button type="button" class="ghost" on.click={on.close()}>"Cancel"</button>
  </form>
}

view HeadingFields(edit heading: Draft<Heading>) {
  <Field label="Title" value={edit @heading.title} required autofocus autocomplete="off"/>
  <LevelField level={edit @heading.level}/>
  <label>"Note for students" <textarea value={edit @heading.note}></textarea></label>
}
