// A released routine, with its beats counted out.
import icons { Icon }
import locale
import router
import ../../src/account
import ../../src/drafts
import ../../src/routines { Routine }
import ./count_along { CountAlong }
import ./count_sheet { CountSheet }
import ./labels { LevelBadge, RoutineLength }
import ./layout { BackLink, Shell }

view RoutineScreen(id: Text) at "/routines/{id}" in Shell {
  live me = await Server.account.me()
  live routine = await Server.routines.open(id)
  live heading = @routine.plan.heading
  live dance = @routine.plan.dance

  <title>{@heading.title}</title>
  <main class="flow">
    <BackLink href="/">"All routines"</BackLink>
    <header>
      <hgroup>
        <h1>{@heading.title}</h1>
        <p class="row">
          <LevelBadge level={@heading.level}/>
          <RoutineLength dance={@dance} danced={@routine.danced}/>
        </p>
      </hgroup>
      <div class="row screen-only">
        <button class="primary narrow-only" on.click={Window.scroll_into_view("count-along")}>
          <Icon name={icons.play}/>"Practice"
        </button>
        <button on.click={Window.print()}><Icon name={icons.printer}/>"Print"</button>
        if @me.abilities.has(:teach) {
          <button
            on.click={
              copy_id = await Server.drafts.start_from(id)
              router.push("/builder/{copy_id}")
            }
          >
            <Icon name={icons.copy_plus}/>"Make a copy"
          </button>
        }
        if @routine.may_edit {
          <a class="button" href="/builder/{id}"><Icon name={icons.pencil}/>"Edit"</a>
        }
      </div>
    </header>
    if @routine.danced.any(it => it.is_withdrawn()) {
      <p class="alert warning">
        "This routine is waiting for a repair, since the syllabus has changed. What's been withdrawn is marked below."
      </p>
    }
    if not @heading.note.is_blank() { <p class="note">{@heading.note}</p> }
    <PracticeFloor key={@routine.released_at.ms()} routine={@routine}/>
    <p class="muted">
      "The feet are the leader's. "
      "Arranged by {@routine.teacher}. Released on {locale.date_time(@routine.released_at)}."
    </p>
  </main>
}

// This starts over with each release, since a count that was under way would no longer be right.
view PracticeFloor(routine: Routine) {
  var beat: Int? = none

  <div class="with-sidebar">
    <CountSheet plan={routine.plan} danced={routine.danced} current={@beat}/>
    <CountAlong dance={routine.plan.dance} danced={routine.danced} beat={edit @beat}/>
  </div>
}
