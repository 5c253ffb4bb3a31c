// The builder's list of a routine's figures, with each join checked.
import icons { Icon }
import extra/sortable { Sortable }
import ../../share/checks { Problem }
import ../../share/counts { Span }
import ../../share/figures { Figure }
import ../../share/plans { Entry, Plan }
import ../../src/drafts
import ./labels { LevelBadge, StanceLabel }
import ./layout { IconButton }
import ./routine_forms { CueForm }
import ./undo

// All that's shown for one entry.
data Line { position: Size, entry: Entry, figure: Figure, span: Span, problems: List<Problem> }

fn Line.name(self) -> Text { "{@position + 1}. {@figure.name}" }

fn lines_of(plan: Plan, danced: [Figure]) -> List<Line> {
  (spans, problems) = (counts.spans(danced), checks.problems(plan, danced))
  List.filled_by(min(danced.size, plan.entries.size), position => Line {
    position,
    entry: plan.entries[position],
    figure: danced[position],
    span: spans[position],
    problems: problems.filter(it => it.position == position),
  })
}

// `remedy` draws one of a figure's problems, under its row.
pub view Arrangement(
  id: Text,
  plan: Plan,
  danced: List<Figure>,
  edit before: Int?,
  remedy: view(Problem),
) {
  live lines = lines_of(plan, danced)

  if @lines.is_empty() {
    <div class="empty card">
      <Icon name={icons.footprints}/>
      <p>"Pick a first figure from the list, which will then show what can follow it."</p>
    </div>
  }
  <Sortable
    class="arrangement"
    label="Figures"
    items={@lines}
    id={line => line.entry.id}
    name={line => line.name()}
    by_handle_only
    on.move={Server.drafts.arrange(id, :move(value.id, value.before))}
  >
    view row(line) {
      <EntryRow
        id={id}
        line={line}
        before={edit @before}
        on.remove={undo.remove(id, plan, line.entry.id, line.figure.name)}
      >
        for problem in line.problems key problem.fault { remedy(problem) }
      </EntryRow>
    }
  </Sortable>
}

view EntryRow(id: Text, line: Line, edit before: Int?, children: view(), on.remove) {
  var is_editing_cue = false

  <div class="line" class.faulty={not line.problems.is_empty()}>
    if @before == line.entry.id {
      <p class="cursor">"The next figure that you pick goes here"</p>
    }
    <FigureRow line={line}>
      <IconButton
        label="Insert before {line.name()}"
        tip="Insert before"
        on.click={
          @before = line.entry.id
          Window.focus("find-figure")
        }
      >
        <Icon name={icons.between_horizontal_start}/>
      </IconButton>
      <IconButton label="Cue for {line.name()}" tip="Write a cue" on.click={@is_editing_cue = true}>
        <Icon name={icons.message_square_text}/>
      </IconButton>
      <IconButton label="Remove {line.name()}" tip="Remove" on.click={on.remove()}>
        <Icon name={icons.x}/>
      </IconButton>
    </FigureRow>
    if @is_editing_cue {
      <CueForm id={id} entry={line.entry} on.close={@is_editing_cue = false}/>
    }
    children()
  </div>
}

view FigureRow(line: Line, children: view()) {
  live pattern = line.figure.pattern

  <div class="figure">
    <span class="ordinal">"{line.position + 1}"</span>
    <div class="words">
      <div class="row">
        <b class="figure-name" class.withdrawn={line.figure.is_withdrawn()}>{line.figure.name}</b>
        <LevelBadge level={@pattern.level}/>
        <small class="span">{line.span.beats_text()}</small>
      </div>
      <small class="row">
        if line.problems.any(it => it.fault is :broken_join) {
          <span class="join danger" role="img" aria-label="Doesn't join up">
            <Icon name={icons.unlink}/>
          </span>
        } else if line.position > 0 {
          <span class="join success" role="img" aria-label="Joins up">
            <Icon name={icons.check}/>
          </span>
        }
        <StanceLabel stance={@pattern.start}/>"→"<StanceLabel stance={@pattern.end}/>
      </small>
      if not line.entry.cue.is_blank() { <em class="cue">{line.entry.cue}</em> }
    </div>
    <div class="buttons">children()</div>
  </div>
}
