// The routines that a withdrawal has affected, with the replacements to choose from.
import calls
import icons { Icon }
import widgets/toasts
import ../../share/counts
import ../../share/figures { Figure }
import ../../share/picks { Pick }
import ../../share/plans { Entry }
import ../../share/stretches { Repair, Stretch }
import ../../src/repairs
import ../../src/routines { Routine }
import ../../src/summaries { Summary }
import ../../src/syllabus
import ./labels { LevelBadge }
import ./layout { Shell }
import ./repair_offers { RepairLabel, RepairOffers }

view RepairsScreen() at "/repairs" in Shell {
  live flagged = await Server.repairs.list()
  live syllabus = await Server.syllabus.list()

  <title>"Repairs"</title>
  <main class="flow repairs">
    <hgroup>
      <h1>"Repairs"</h1>
      <p>"Each replacement joins up on both sides, and keeps the same beats and level."</p>
    </hgroup>
    if @flagged.released.is_empty() and @flagged.drafts.is_empty() {
      <div class="empty"><Icon name={icons.circle_check}/><p>"Nothing needs repair."</p></div>
    }
    for routine in @flagged.released { <RepairForm routine={routine} syllabus={@syllabus}/> }
    if not @flagged.drafts.is_empty() {
      <h2>"Drafts that use a withdrawn figure"</h2>
      <ul class="list">
        for draft in @flagged.drafts { <DraftRow draft={draft}/> }
      </ul>
    }
  </main>
}

view DraftRow(draft: Summary) {
  <li>
    <div>
      <a href="/builder/{draft.id}">{draft.title}</a>
      <small>"{draft.dance.title} · {draft.teacher}"</small>
    </div>
    <LevelBadge level={draft.level}/>
  </li>
}

view RepairForm(routine: Routine, syllabus: List<Figure>) {
  live decision = calls.deciding_on(routine)
  live shortcuts = picks.shortcuts(routine.danced, syllabus)
  var made = List<Pick>()

  // These are whole entries, so that a box is ticked again if its cue changes.
  var dropped_cues = Set<Entry>()

  // A pick stops counting if it's no longer a repair.
  live picked = @made.filter_map(it => it.repair(routine.plan, routine.danced, syllabus))
  live choices = @picked.map(it => picks.choice_for(it, routine.plan, @dropped_cues))

  <form
    class="card"
    aria-label={routine.plan.heading.title}
    on.submit={
      await Server.repairs.apply(@decision.seen, @choices)
      toasts.show("Repaired. Students can see the new version.", kind: :success)
    }
  >
    <div class="row">
      <h2>{routine.plan.heading.title}</h2>
      <LevelBadge level={routine.plan.heading.level}/>
      <span class="muted end">"{routine.plan.dance.title} · {routine.teacher}"</span>
    </div>
    for position, entry in routine.plan.entries if routine.danced[position].is_withdrawn() {
      <LossField
        routine={routine}
        position={position}
        syllabus={syllabus}
        room={stretch => picks.room_for(stretch, routine.plan, @picked, @shortcuts)}
        settled_by={copy @picked.first_where(it => it.stretch.has(position))}
        dropped_cues={edit @dropped_cues}
        on.pick={@made = picks.with_pick(@made, routine.plan, value)}
      />
    }
    <footer>
      <a class="button ghost" href="/builder/{routine.id}">"Open in the builder"</a>
      <button class="primary" disabled={not picks.settle_all(@picked, routine.danced)}>
        "Repair and release"
      </button>
    </footer>
  </form>
}

// `settled_by` is the picked repair that takes this figure out, whichever figure it was picked for.
view LossField(
  routine: Routine,
  position: Size,
  syllabus: List<Figure>,
  room: fn(Stretch) -> Int,
  settled_by: Repair?,
  edit dropped_cues: Set<Entry>,
  on.pick: Repair,
) {
  live danced = routine.danced

  lost = @danced.get(position) else return
  entries = routine.plan.entries

  <div class="stack loss" role="group" aria-label="Replace {position + 1}. {lost.name}">
    <p class="context">
      if @danced.get(position - 1) is some(previous) {
        <span class="muted">"{previous.name} → "</span>
      }
      <b class="danger">"{position + 1}. "<span class="withdrawn">{lost.name}</span></b>
      if @danced.get(position + 1) is some(next) { <span class="muted">" → {next.name}"</span> }
    </p>
    <small class="muted">
      "{lost.pattern.level.title}, {counts.in_beats(lost.pattern.beats)}. {lost.withdrawal?.reason else ""}"
    </small>
    <RepairOffers danced={@danced} position={position} syllabus={syllabus} room={room}>
      view option(repair) {
        <label class="passage">
          <input
            type="radio"
            name="entry-{entries[position].id}"
            checked={settled_by == repair}
            on.change={on.pick(repair)}
          />
          <RepairLabel repair={repair} danced={@danced}/>
        </label>
      }
    </RepairOffers>
    if settled_by is some(repair) and repair.stretch.size() > 1 {
      <p class="settled success">
        <Icon name={icons.check}/>
        "Settled. Figures {repair.stretch.start + 1}–{repair.stretch.end} become {repair.passage.name()}."
      </p>
    }
    boxed = with_boxes(position, settled_by, @danced)
    for i in boxed.start..boxed.end if not entries[i].cue.is_blank() key entries[i].id {
      <CueField entry={entries[i]} dropped_cues={edit @dropped_cues}>
        if boxed.size() > 1 { <small class="muted">"on {i + 1}. {@danced[i].name}"</small> }
      </CueField>
    }
  </div>
}

// The figures whose cues have their boxes under this one. All of a pick's are together, under the
// first figure that it settles.
fn with_boxes(position: Size, settled_by: Repair?, danced: [Figure]) -> Stretch {
  stretch = settled_by?.stretch else return stretches.alone(position)
  is_first = not danced[stretch.start..position].any(it => it.is_withdrawn())
  if is_first { stretch } else { Stretch { start: position, end: position } }
}

view CueField(entry: Entry, edit dropped_cues: Set<Entry>, children: view()) {
  <div class="row released-cue">
    <label>
      <input
        type="checkbox"
        checked={not @dropped_cues.has(entry)}
        on.change={
          _ = if checked { @dropped_cues.swap_remove(entry) } else { @dropped_cues.add(entry) }
        }
      />
      "Keep this cue"
    </label>
    <em class="cue">{entry.cue}</em>
    children()
  </div>
}
