// One figure, with what can come before it and after it.
import calls
import icons { Icon }
import locale
import widgets/dialog { AlertDialog }
import ../../share/figures { Figure }
import ../../src/account
import ../../src/repairs
import ../../src/summaries { Summary }
import ../../src/syllabus
import ./figure_forms { EditFigureDialog }
import ./labels { LevelBadge, StanceLabel }
import ./layout { BackLink, DialogButtons, Shell }

view FigureScreen(id: Text) at "/syllabus/{id}" in Shell {
  live me = await Server.account.me()
  live profile = await Server.syllabus.profile(id)
  live figure = @profile.figure

  <title>{@figure.name}</title>
  <main class="flow">
    <BackLink href="/syllabus?dance={@figure.dance.name}">
      "{@figure.dance.title} syllabus"
    </BackLink>
    <header>
      <hgroup>
        <h1>{@figure.name}</h1>
        <p class="row"><LevelBadge level={@figure.pattern.level}/>{@figure.dance.title}</p>
      </hgroup>
      if @me.abilities.has(:keep_syllabus) { <HeadButtons figure={@figure}/> }
    </header>
    if @figure.withdrawal is some(withdrawal) {
      <p class="alert danger">
        "Withdrawn on {locale.date_time(withdrawal.at)}. {withdrawal.reason}"
      </p>
    }
    <dl class="facts card">
      <div><dt>"Beats"</dt><dd>"{@figure.pattern.beats}"</dd></div>
      if not @figure.timing.is_blank() { <div><dt>"Timing"</dt><dd>{@figure.timing}</dd></div> }
      <div><dt>"Starts on"</dt><dd><StanceLabel stance={@figure.pattern.start}/></dd></div>
      <div><dt>"Leaves"</dt><dd><StanceLabel stance={@figure.pattern.end}/></dd></div>
    </dl>
    if not @figure.note.is_blank() { <p class="note">{@figure.note}</p> }
    <div class="columns">
      <Neighbors id="before" title="Can come before it" neighbors={@profile.before}/>
      <Neighbors id="after" title="Can follow it" neighbors={@profile.after}/>
      <Appearances routines={@profile.routines}/>
    </div>
  </main>
}

view Neighbors(title: Str, neighbors: List<Figure>, ...section) {
  <section ...>
    <h2>{title}</h2>
    if neighbors.is_empty() { <p class="muted">"Nothing on the syllabus."</p> }
    <ul class="list">
      for figure in neighbors {
        <li>
          <div><a href="/syllabus/{figure.id}">{figure.name}</a></div>
          <LevelBadge level={figure.pattern.level}/>
        </li>
      }
    </ul>
  </section>
}

view Appearances(routines: List<Summary>) {
  <section id="appearances">
    <h2>"Danced in"</h2>
    if routines.is_empty() { <p class="muted">"No released routine."</p> }
    <ul class="list">
      for routine in routines {
        <li>
          <div>
            <a href="/routines/{routine.id}">{routine.title}</a><small>{routine.teacher}</small>
          </div>
        </li>
      }
    </ul>
  </section>
}

view HeadButtons(figure: Figure) {
  live decision = calls.deciding_on(figure)
  var is_editing = false
  var is_withdrawing = false

  <div class="row">
    <button on.click={@is_editing = true}><Icon name={icons.pencil}/>"Edit"</button>
    if figure.is_withdrawn() {
      <button on.click={await Server.syllabus.reinstate(@decision.seen)}>
        <Icon name={icons.archive_restore}/>"Reinstate"
      </button>
    } else {
      <button on.click={@is_withdrawing = true}><Icon name={icons.archive}/>"Withdraw"</button>
    }
  </div>
  if @is_editing {
    <EditFigureDialog figure={figure} on.close={@is_editing = false}/>
  }
  if @is_withdrawing {
    <AlertDialog
      class="form-dialog"
      aria-label="Withdraw {figure.name}?"
      on.close={@is_withdrawing = false}
    >
      <form
        on.submit={
          await Server.syllabus.withdraw(@decision.seen, form)
          @is_withdrawing = false
        }
      >
        <h2>"Withdraw {figure.name}?"</h2>
        <p>"Nobody will be able to release a routine that uses it. You can reinstate it later."</p>
        <WithdrawalImpact figure_id={figure.id}/>
        <label>
          "Reason, which students see too" <textarea name="reason" autofocus></textarea>
        </label>
        <DialogButtons accept="Withdraw it" on.cancel={@is_withdrawing = false}/>
      </form>
    </AlertDialog>
  }
}

view WithdrawalImpact(figure_id: Text) {
  live found = Server.repairs.impact(figure_id)

  impact = @found else return

  if not impact.alone.is_empty() {
    <p class="alert warning">"A replacement will be offered in: {impact.alone.join(", ")}."</p>
  }
  if not impact.wider.is_empty() {
    <p class="alert warning">
      "A wider repair, which changes a neighbor too, will be needed in: {impact.wider.join(", ")}."
    </p>
  }
  if not impact.stuck.is_empty() {
    <p class="alert danger">"No repair will be possible in: {impact.stuck.join(", ")}."</p>
  }
}
