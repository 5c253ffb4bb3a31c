// The figures that the school teaches, a dance at a time.
import fields
import icons { Icon }
import extra/data_table
import widgets/tabs
import ../../share/figures { Dance, Figure, Pattern }
import ../../src/account
import ../../src/sample
import ../../src/syllabus
import ./figure_forms { NewFigureDialog }
import ./labels { LevelBadge, StanceLabel, stance_text }
import ./layout { Shell }

view SyllabusScreen(edit dance: Dance? = none) at "/syllabus" in Shell {
  live me = await Server.account.me()
  live syllabus = await Server.syllabus.list()
  live is_head = @me.abilities.has(:keep_syllabus)
  live dances = Dance.all.filter(it => @syllabus.any(figure => figure.dance == it))
  live shown = @dances.first_where(it => it == @dance) else @dances.first() else Dance.waltz
  var is_adding = false

  <title>"Syllabus"</title>
  <main class="flow">
    <header>
      <hgroup>
        <h1>"Syllabus"</h1>
        <p>"Each figure leaves one foot free for the next. The feet are the leader's."</p>
      </hgroup>
      if @is_head {
        <button class="primary" on.click={@is_adding = true}>
          <Icon name={icons.plus}/>"Add a figure"
        </button>
      }
    </header>
    if @syllabus.is_empty() {
      <div class="empty">
        <Icon name={icons.book_open}/>
        <p>"There are no figures yet."</p>
        if @is_head {
          <p>
            "To try things out, there's a sample of three dances, with four released routines. Figures can be withdrawn but not deleted, so leave it out of a real syllabus."
          </p>
          <button on.click={await Server.sample.load()}>"Load the sample syllabus"</button>
        }
      </div>
    } else {
      <tabs.Tabs
        id="dances"
        aria-label="Dances"
        items={@dances}
        selected={@shown}
        on.select={@dance = value}
      >
        view label(tab) { {tab.title} }
      </tabs.Tabs>
      <tabs.Panel id="dances">
        <FigureTable in_dance={@syllabus.filter(it => it.dance == @shown)}/>
      </tabs.Panel>
    }
  </main>
  if @is_adding {
    <NewFigureDialog dance={@shown} on.add={@dance = value} on.close={@is_adding = false}/>
  }
}

// The search reads these fields and not the cells, so each word that a cell draws has to be in one.
data Row {
  id: Text,
  name: Text,
  badge: Text?,  // Only a withdrawn figure has one.
  pattern: Pattern,
  timing: Text,
  start_text: Text,
  end_text: Text,
}

Row is fields.Fields

fn Row.new(figure: Figure) -> Row {
  Figure { id, name, pattern, timing, .. } = figure
  Row {
    id,
    name,
    badge: if figure.is_withdrawn() { "Withdrawn" } else { none },
    pattern,
    timing,
    start_text: stance_text(pattern.start),
    end_text: stance_text(pattern.end),
  }
}

view FigureTable(in_dance: List<Figure>) {
  live columns = [
    data_table.column("name", "Figure", cell_class: "wrap", also_shows: ["badge"]),
    data_table.column("pattern.level", "Level", filter: true, cell_class: "card-top"),
    data_table.column("pattern.beats", "Beats"),
    data_table.column("timing", "Timing", sortable: false, cell_class: "wrap"),
    data_table.column(
      "pattern.start.foot",
      "Starts on",
      filter: true,
      cell_class: "wrap",
      also_shows: ["start_text"],
    ),
    data_table.column("pattern.end.foot", "Leaves", filter: true, cell_class: "wrap", also_shows: [
      "end_text",
    ]),
  ]
  live table = data_table.table(in_dance.map(it => Row(it)), row => row.id, @columns)

  <data_table.DataTable table={@table} label="Figures">
    view cell(row, field) {
      match field {
        "name" => {
          <a class="row-link" class.withdrawn={row.badge is not none} href="/syllabus/{row.id}">
            {row.name}
          </a>
          if row.badge is some(badge) { " " <span class="badge danger">{badge}</span> }
        }
        "pattern.level" => <LevelBadge level={row.pattern.level}/>
        "pattern.start.foot" => <StanceLabel stance={row.pattern.start}/>
        "pattern.end.foot" => <StanceLabel stance={row.pattern.end}/>
        else => "{@table.cell_text(row, field)}"
      }
    }
  </data_table.DataTable>
}
