// A teacher's forms for the words of a routine.
import editing { Draft }
import router
import widgets/dialog { Dialog }
import ../../share/figures { Dance }
import ../../share/plans { Heading }
import ../../src/drafts
import ./choice_fields { DanceField, LevelField }
import ./layout { DialogButtons, Field }

pub view NewRoutineDialog(on.close) {
  var dance = Dance.waltz
  var draft = Draft<Heading>.blank()

  <Dialog class="form-dialog" aria-label="Start a routine" on.close={on.close()}>
    <form
      edits={edit @draft}
      key={1}
      on.submit={
        id = await Server.drafts.start(@dance, form)
        router.push("/builder/{id}")
      }
    >
      <h2>"Start a routine"</h2>
      <DanceField dance={edit @dance}/>
      <HeadingFields heading={edit @draft}/>
      <DialogButtons accept="Start arranging" on.cancel={on.close()}/>
    </form>
  </Dialog>
}

view HeadingFields(edit heading: Draft<Heading>) {
  <Field label="Title" value={edit @heading.title} required autofocus autocomplete="off"/>
  <LevelField level={edit @heading.level}/>
  <label>"Note for students" <textarea value={edit @heading.note}></textarea></label>
}
