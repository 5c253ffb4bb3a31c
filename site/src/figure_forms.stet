// The head teacher's forms for adding a figure and correcting one.
import editing { Draft }
import widgets/dialog { AlertDialog }
import widgets/toasts
import ../../share/figures { Dance, Details, Figure, Stance }
import ../../src/syllabus
import ./choice_fields { DanceField, LevelField, StanceFields }
import ./layout { DialogButtons, Field }

pub view NewFigureDialog(dance: Dance, on.add: Dance, on.close) {
  var chosen = dance
  var draft = Draft<Details>.blank().preset((edit new) => {
    new.pattern.level.set(:bronze)
    new.pattern.start.set(Stance { foot: :left, hold: :closed })
    new.pattern.end.set(Stance { foot: :right, hold: :closed })
  })

  <AlertDialog class="form-dialog" aria-label="New figure" on.close={on.close()}>
    <form
      edits={edit @draft}
      key={1}
      on.submit={
        _ = await Server.syllabus.add(@chosen, form)
        toasts.show("The figure is on the syllabus.", kind: :success)
        on.add(@chosen)
        on.close()
      }
    >
      <h2>"New figure"</h2>
      <DanceField dance={edit @chosen}/>
      <FigureFields details={edit @draft}/>
      <DialogButtons accept="Add to the syllabus" on.cancel={on.close()}/>
    </form>
  </AlertDialog>
}

pub view EditFigureDialog(figure: Figure, on.close) {
  var draft = Draft.of(figure.details())

  <AlertDialog class="form-dialog" aria-label="Edit {figure.name}" on.close={on.close()}>
    <form
      edits={edit @draft}
      key={figure.id}
      on.submit={
        await Server.syllabus.correct(figure.id, form)
        on.close()
      }
    >
      <h2>"Edit {figure.name}"</h2>
      <FigureFields details={edit @draft}/>
      <DialogButtons accept="Save" on.cancel={on.close()}/>
    </form>
  </AlertDialog>
}

view FigureFields(edit details: Draft<Details>) {
  <Field label="Name" value={edit @details.name} required autofocus autocomplete="off"/>
  <div class="fields">
    <LevelField level={edit @details.pattern.level}/>
    <Field label="Length in beats" type="number" value={edit @details.pattern.beats} required/>
    <Field label="Counted as" placeholder="S Q Q" value={edit @details.timing}/>
  </div>
  <StanceFields
    foot_label="Starting foot"
    hold_label="Starting hold"
    stance={edit @details.pattern.start}
  />
  <StanceFields
    foot_label="Foot left free at the end"
    hold_label="Ending hold"
    stance={edit @details.pattern.end}
  />
  <label>"Teaching note" <textarea value={edit @details.note}></textarea></label>
}
