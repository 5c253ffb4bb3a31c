// The builder's list of figures to add, with those that join up at the top.
import text_search
import unicode
import widgets/combobox
import ../../share/counts
import ../../share/figures { Figure }
import ../../share/gaps { Gap }
import ../../share/plans { Plan }
import ../../share/suggestions
import ./labels { LevelBadge, StanceLabel }

table Fit | title: Str {
  joins   | "Joins up here"
  follows | "Won't lead into the next figure"
  clashes | "Needs another foot or hold"
}

fn fit_of(figure: Figure, gap: Gap) -> Fit {
  if not gap.can_start_with(figure) {
    :clashes
  } else if gap.can_end_with(figure) {
    :joins
  } else {
    :follows
  }
}

// `on.end` asks to go back to adding at the end of the routine.
pub view FigurePicker(
  plan: Plan,
  danced: List<Figure>,
  syllabus: List<Figure>,
  position: Size,
  on.pick: Figure,
  on.end,
) {
  var search = ""
  live typed = Text(unicode.trim(@search))
  live gap = Gap(danced, position, position)
  live options = suggestions.usable(plan, syllabus)
    .filter(it => text_search.contains(it.name, @typed))
    .sorted_by(it => Int(fit_of(it, @gap)))
  live named =
    copy @options.first_where(it => text_search.equals_no_case(unicode.trim(it.name), @typed))
  live list = combobox.choices(@options, mode: :always_open, on.pick: pick(value))

  // Highlights the figure whose whole name is typed, or else the first. Only a key can move the
  // list's highlight, which then stays on its figure when the groups change. Up goes round from the
  // top, so there's a press even for the first figure.
  fn highlight() {
    @list.start_over()
    if @options.find_where(it => it == @named) is some(index) {
      for _ in index..@options.size { _ = @list.press(KeyEvent { key: "ArrowUp" }) }
    }

    @list.reveal_active()
  }

  // That figure may be added, corrected or withdrawn while its name is in the field.
  task follow_named {
    run while @typed != ""
    restart on @named

    highlight()
  }

  // Other figures can follow this one, so the list goes back to its top.
  fn pick(figure: Figure) {
    on.pick(figure)
    @search = ""
    @list.start_over()
    @list.reveal_active()
  }

  <aside class="picker card stack screen-only">
    <div class="row">
      <h2>
        if danced.get(position - 1) is some(previous) {
          "After {previous.name}"
        } else {
          "First figure"
        }
      </h2>
      if position < danced.size {
        <button class="link end" on.click={on.end()}>"Add at the end"</button>
      }
    </div>
    if @gap.from is some(stance) { <p><StanceLabel stance={stance}/></p> }
    <input
      id="find-figure"
      role="combobox"
      aria-label="Find a figure"
      aria-expanded="true"
      aria-autocomplete="list"
      aria-controls={@list.id}
      aria-activedescendant={@list.active_id}
      placeholder="Find a figure"
      autocomplete="off"
      value={edit @search}
      on.input={highlight()}
      on.keydown={_ = @list.press(event)}
    />
    <combobox.Listbox
      list={@list}
      popup_label="Figures to add"
      no_options="No such figure is taught at this level."
    >
      view heading(figure, index) {
        fit = fit_of(figure, @gap)
        if @options.get(index - 1).map(it => fit_of(it, @gap)) != fit {
          <p class="group {fit.name}">{fit.title}</p>
        }
      }
      view row(figure) { <Choice figure={figure} fit={fit_of(figure, @gap)}/> }
    </combobox.Listbox>
  </aside>
}

view Choice(figure: Figure, fit: Fit) {
  <div class="choice {fit.name}">
    <span class="choice-name">{figure.name}</span>
    <LevelBadge level={figure.pattern.level}/>
    <small>
      "{counts.in_beats(figure.pattern.beats)} → " <StanceLabel stance={figure.pattern.end}/>
    </small>
  </div>
}
