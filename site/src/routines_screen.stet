// The first screen, which has every released routine.
import icons { Icon }
import text_search
import ../../share/counts
import ../../share/figures { Dance, Level }
import ../../src/account
import ../../src/practice
import ../../src/routines
import ../../src/summaries { Summary }
import ./labels { LevelBadge }
import ./layout { Shell }

view RoutinesScreen(
  edit search: Text = "",
  edit dance: Dance? = none,
  edit level: Level? = none,
) at "/" in Shell {
  live me = await Server.account.me()
  live released = await Server.routines.list()
  live starred = await Server.practice.list()
  live shown = @released.filter(it => {
    (@dance is none or it.dance == @dance)
      and (@level is none or it.level == @level)
      and text_search.contains("{it.title} {it.teacher}", @search.trim())
  })

  <title>"Routines"</title>
  <main class="flow">
    <hgroup>
      <h1>"Routines"</h1><p>"What the school is dancing, counted out beat by beat."</p>
    </hgroup>
    if @released.is_empty() {
      <div class="empty">
        <Icon name={icons.music}/>
        <p>"No routines have been released yet."</p>
        if @me.abilities.has(:keep_syllabus) { <a href="/syllabus">"Begin with the syllabus"</a> }
      </div>
    } else {
      <div class="filters">
        <input
          type="search"
          aria-label="Search"
          placeholder="Search by title or teacher"
          value={edit @search}
        />
        <select aria-label="Dance" value={edit @dance}>
          <option value="">"Every dance"</option>
          for choice in Dance.all { <option value={choice.name}>{choice.title}</option> }
        </select>
        <select aria-label="Level" value={edit @level}>
          <option value="">"Every level"</option>
          for choice in Level.all { <option value={choice.name}>{choice.title}</option> }
        </select>
      </div>
      if @shown.is_empty() { <p class="empty">"No routine matches that."</p> }
      <Shelf
        title="Your practice list"
        shelved={@shown.filter(it => @starred.has(it.id))}
        is_starred={true}
      />
      <Shelf
        title={if @starred.is_empty() { "Released routines" } else { "Other routines" }}
        shelved={@shown.filter(it => not @starred.has(it.id))}
        is_starred={false}
      />
    }
  </main>
}

view Shelf(title: Str, shelved: List<Summary>, is_starred: Bool) {
  if shelved.is_empty() { return }

  <h2>{title}</h2>
  <ul class="routines" tabindex="-1">
    for routine in shelved { <RoutineCard routine={routine} is_starred={is_starred}/> }
  </ul>
}

view RoutineCard(routine: Summary, is_starred: Bool) {
  <li class="card">
    <div class="row">
      <span class="dance">{routine.dance.title}</span>
      <LevelBadge level={routine.level}/>
      if routine.uses_withdrawn { <span class="badge danger">{labels.needs_repair}</span> }
      <button
        class="ghost icon end star"
        aria-label="Practice {routine.title}"
        aria-pressed={is_starred}
        data-tip={
          if is_starred { "Take off your practice list" } else { "Add to your practice list" }
        }
        on.click={await Server.practice.set_starred(routine.id, not is_starred)}
      >
        <Icon name={icons.star}/>
      </button>
    </div>
    <h3><a href="/routines/{routine.id}">{routine.title}</a></h3>
    <div class="ribbon" aria-hidden="true">
      for i, segment in routine.segments key i {
        <span style.flex-grow="{segment.beats}" class.lost={segment.is_withdrawn}></span>
      }
    </div>
    <p class="muted">
      "{routine.segments.size.with_noun("figure", "figures")} · {counts.in_beats(routine.beats)} · {routine.teacher}"
    </p>
  </li>
}
