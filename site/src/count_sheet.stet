// A routine's figures in order, each with the beats and the bars that it's danced on.
import ../../share/counts { Span }
import ../../share/figures { Dance, Figure }
import ../../share/plans { Plan }
import ./labels { StanceLabel }

// `current` is the beat to light up.
pub view CountSheet(plan: Plan, danced: List<Figure>, current: Int?) {
  live spans = counts.spans(danced)

  <ol class="sheet card" aria-label="Figures">
    for position, entry in plan.entries {
      figure = danced.get(position) else continue
      span = @spans.get(position) else continue
      <li aria-current={if span.has(current) { "step" }}>
        <span class="ordinal">"{position + 1}"</span>
        <Description figure={figure} cue={entry.cue}/>
        <div class="count">
          <Beats span={span} dance={plan.dance} current={current}/>
          if not figure.timing.is_blank() {
            <small class="timing">"Step on {figure.timing}"</small>
          }
        </div>
        <div class="place">
          <b>{span.beats_text()}</b><small>{span.bars_text(plan.dance)}</small>
        </div>
      </li>
    }
  </ol>
}

view Description(figure: Figure, cue: Str) {
  <div class="description">
    <a class="figure-name" class.withdrawn={figure.is_withdrawn()} href="/syllabus/{figure.id}">
      {figure.name}
    </a>
    <small><StanceLabel stance={figure.pattern.start}/></small>
    if not cue.is_blank() { <em class="cue">{cue}</em> }
    if figure.withdrawal is some(withdrawal) {
      <span class="danger">"Withdrawn. {withdrawal.reason}"</span>
    }
  </div>
}

view Beats(span: Span, dance: Dance, current: Int?) {
  <div class="beats" role="img" aria-label={counts.in_beats(span.last - span.first + 1)}>
    for beat in span.first..=span.last {
      count = counts.count_of(beat, dance)
      <span class.downbeat={count == 1} class.lit={beat == current}>"{count}"</span>
    }
  </div>
}
