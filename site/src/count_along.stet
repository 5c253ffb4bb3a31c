// Counts a routine out in time, and names each figure as it comes.
import icons { Icon }
import ../../share/counts
import ../../share/figures { Dance, Figure }
import ./layout
import ./metronome { Metronome }

// `beat` is the one that's being danced. It's none during the bar that counts the dancer in.
pub view CountAlong(dance: Dance, danced: List<Figure>, edit beat: Int?) {
  var tempo = dance.tempo
  var first_beat = 1
  var has_sound = true
  var is_counting = false
  var count: Int? = none
  live spans = counts.spans(danced)
  live position = @spans.find_where(it => it.has(@beat))

  // This is a task so that it ends with the view, which an action would outlive.
  task play {
    run while @is_counting

    first = @first_beat
    var due = Clock.monotonic()
    for next in first - dance.beats_per_bar..=counts.total_beats(danced) {
      @count = counts.count_of(next, dance)
      @beat = if next >= first { next } else { none }
      if @has_sound { Metronome.click(@count == 1) }

      // Each beat is timed from when the last was due, so that small delays don't add up. After a
      // long one, as when a phone is locked, the count goes on without racing to catch up.
      due = max(due + 1m / @tempo, Clock.monotonic())
      await sleep(due - Clock.monotonic())
    }

    stop()
  }

  task stop_when_hidden {
    run while layout.is_screen_hidden

    stop()
  }

  fn stop() { (@is_counting, @count, @beat) = (false, none, none) }

  <aside id="count-along" class="count-along card stack screen-only" aria-label="Count along">
    <Stage count={@count} danced={danced} position={@position}/>
    <button class="primary" on.click={if @is_counting { stop() } else { @is_counting = true }}>
      if @is_counting {
        <Icon name={icons.square}/>"Stop"
      } else {
        <Icon name={icons.play}/>"Count me in"
      }
    </button>
    <label>
      "Start from"
      <select value={edit @first_beat} disabled={@is_counting}>
        for i, span in @spans key i {
          <option value="{span.first}">"{i + 1}. {danced.get(i)?.name else ""}"</option>
        }
      </select>
    </label>
    <label>
      "{@tempo} beats a minute"
      <input type="range" aria-label="Tempo" min="40" max="220" value={edit @tempo}/>
      <small>"The {dance.title} is usually danced at {dance.tempo}."</small>
    </label>
    <label>
      <input type="checkbox" role="switch" checked={edit @has_sound}/> "Click on each beat"
    </label>
  </aside>
}

view Stage(count: Int?, danced: List<Figure>, position: Int?) {
  <div class="stage dark">
    <span id="count">
      if count is some(number) { "{number}" } else { <Icon name={icons.music}/> }
    </span>
    if position is some(at) and danced.get(at) is some(figure) {
      <b id="now">{figure.name}</b>
      <small id="next">
        if danced.get(at + 1) is some(next) { "Next: {next.name}" } else { "Last figure" }
      </small>
    } else {
      <b id="now">
        if count is none { "Count along" } else { "Get ready" }
      </b>
      <small>"One bar is counted before you begin."</small>
    }
  </div>
}
