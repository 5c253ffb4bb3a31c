// The routines that a withdrawal has affected, with the replacements to choose from.
import calls
import icons { Icon }
import widgets/toasts
import ../../share/counts
import ../../share/figures { Figure }
import ../../share/plans { Entry }
import ../../share/stretches
import ../../share/suggestions { Loss }
import ../../src/repairs { Choice }
import ../../src/routines { Routine }
import ../../src/summaries { Summary }
import ../../src/syllabus
import ./labels { LevelBadge }
import ./layout { Shell }
import ./passages { NoRoom, PassageLabel, Shortlist }
import ./repair_offers { NoRepair }

view RepairsScreen() at "/repairs" in Shell {
  live flagged = await Server.repairs.list()
  live listed = await Server.syllabus.list()

  <title>"Repairs"</title>
  <main class="flow repairs">
    <hgroup>
      <h1>"Repairs"</h1>
      <p>"Each replacement joins up on both sides, and keeps the same beats and level."</p>
    </hgroup>
    if @flagged.released.is_empty() and @flagged.drafts.is_empty() {
      <div class="empty"><Icon name={icons.circle_check}/><p>"Nothing needs repair."</p></div>
    }
    for routine in @flagged.released { <RepairForm routine={routine} listed={@listed}/> }
    if not @flagged.drafts.is_empty() {
      <h2>"Drafts that use a withdrawn figure"</h2>
      <ul class="list">
        for draft in @flagged.drafts { <DraftRow draft={draft}/> }
      </ul>
    }
  </main>
}

view DraftRow(draft: Summary) {
  <li>
    <div>
      <a href="/builder/{draft.id}">{draft.title}</a>
      <small>"{draft.dance.title} · {draft.teacher}"</small>
    </div>
    <LevelBadge level={draft.level}/>
  </li>
}

view RepairForm(routine: Routine, listed: List<Figure>) {
  live decision = calls.deciding_on(routine)
  live losses = suggestions.losses(routine.plan, routine.danced, listed)
  var picked = Map<Int, List<Text>>()

  // These are whole entries, so that a box is ticked again if its cue changes.
  var unticked = Set<Entry>()

  // A pick stops counting if it's no longer on offer.
  live choices = @losses.filter_map(loss => {
    passage = try loss.options.first_where(it => it.ids() == @picked.get(loss.entry_id))
    dropped_cues = [routine.plan.entries[loss.position]].filter(it => @unticked.has(it)).map(it => it.id)
    some(Choice { stretch: stretches.alone(loss.position), figure_ids: passage.ids(), dropped_cues })
  })

  <form
    class="card"
    aria-label={routine.plan.heading.title}
    on.submit={
      await Server.repairs.apply(@decision.seen, @choices)
      toasts.show("Repaired. Students can see the new version.", kind: :success)
    }
  >
    <div class="row">
      <h2>{routine.plan.heading.title}</h2>
      <LevelBadge level={routine.plan.heading.level}/>
      <span class="muted end">"{routine.plan.dance.title} · {routine.teacher}"</span>
    </div>
    for loss in @losses {
      entry = routine.plan.entries[loss.position]
      other_pairs = @choices.count(it => it.stretch.start != loss.position and it.figure_ids.size == 2)
      <LossField
        loss={loss}
        room={routine.plan.room() + 1 - other_pairs}
        danced={routine.danced}
        picked={copy @picked.get(loss.entry_id)}
        on.pick={@picked[loss.entry_id] = value}
      >
        if not entry.cue.is_blank() { <CueField entry={entry} unticked={edit @unticked}/> }
      </LossField>
    }
    <footer>
      <a class="button ghost" href="/builder/{routine.id}">"Open in the builder"</a>
      <button class="primary" disabled={@choices.size < @losses.size}>"Repair and release"</button>
    </footer>
  </form>
}

view LossField(
  loss: Loss,
  room: Int,
  danced: List<Figure>,
  picked: List<Text>?,
  children: view(),
  on.pick: List<Text>,
) {
  <div class="stack loss" role="group" aria-label="Replace {loss.position + 1}. {loss.figure.name}">
    <p class="context">
      if danced.get(loss.position - 1) is some(previous) {
        <span class="muted">"{previous.name} → "</span>
      }
      <b class="danger">"{loss.position + 1}. "<span class="withdrawn">{loss.figure.name}</span></b>
      if danced.get(loss.position + 1) is some(next) { <span class="muted">" → {next.name}"</span> }
    </p>
    <small class="muted">
      "{loss.figure.pattern.level.title}, {counts.in_beats(loss.figure.pattern.beats)}. {loss.figure.withdrawal?.reason else ""}"
    </small>
    if loss.options.is_empty() { <NoRepair lost={loss.figure}/> }
    <Shortlist items={loss.options.filter(it => it.size() <= room)} id={it => it.ids().join(" ")}>
      view row(passage) {
        <label class="passage">
          <input
            type="radio"
            name="entry-{loss.entry_id}"
            checked={picked == passage.ids()}
            on.change={on.pick(passage.ids())}
          />
          <PassageLabel passage={passage}/>
        </label>
      }
    </Shortlist>
    if loss.options.any(it => it.size() > room) { <NoRoom/> }
    children()
  </div>
}

view CueField(entry: Entry, edit unticked: Set<Entry>) {
  <div class="row released-cue">
    <label>
      <input
        type="checkbox"
        checked={not @unticked.has(entry)}
        on.change={_ = if checked { @unticked.swap_remove(entry) } else { @unticked.add(entry) }}
      />
      "Keep this cue"
    </label>
    <em class="cue">{entry.cue}</em>
  </div>
}
