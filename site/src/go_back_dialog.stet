// Asks a teacher whether students should get a routine's previous release again.
import calls { Seen }
import locale
import widgets/dialog { AlertDialog }
import widgets/toasts
import ../../src/releases { PreviousRelease }
import ./labels { LevelBadge, RoutineLength }
import ./layout { DialogButtons }

const question = "Go back to the previous release?"

pub view GoBackDialog(previous: PreviousRelease, on.close) {
  <AlertDialog class="form-dialog" aria-label={question} on.close={on.close()}>
    <form
      on.submit={
        // allow(unchecked-edit): the toolbar passes a copy, which no refresh changes.
        await Server.releases.go_back(Seen.of(previous))
        toasts.show("Your students can see that version now.", kind: :success)
        on.close()
      }
    >
      <h2>{question}</h2>
      <p>"Students will get this version. Your draft stays as it is."</p>
      <div class="card stack">
        <h3>{previous.plan.heading.title}</h3>
        <p class="row">
          <LevelBadge level={previous.plan.heading.level}/>
          <RoutineLength dance={previous.plan.dance} danced={previous.danced}/>
        </p>
        <ol aria-label="Figures" tabindex="0">
          for i, figure in previous.danced key i {
            <li>
              <span class.withdrawn={figure.is_withdrawn()}>{figure.name}</span>
              if figure.is_withdrawn() { <span class="danger">" Withdrawn"</span> }
            </li>
          }
        </ol>
        <p class="muted">"Released on {locale.date_time(previous.released_at)}."</p>
      </div>
      <DialogButtons accept="Go back" on.cancel={on.close()}/>
    </form>
  </AlertDialog>
}
