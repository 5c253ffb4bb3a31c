// The routines that a teacher may work on.
import fields
import icons { Icon }
import extra/data_table
import widgets/relative_time { RelativeTime }
import ../../share/figures { Level }
import ../../share/versions { Status }
import ../../src/account
import ../../src/drafts { ListedDraft }
import ../../src/summaries { Summary }
import ./labels { LevelBadge, StatusLabel }
import ./layout { Shell }
import ./routine_forms { NewRoutineDialog }

view DraftsScreen() at "/builder" in Shell {
  live me = await Server.account.me()
  live routines = await Server.drafts.list()
  live oversees = @me.abilities.has(:oversee)
  var is_starting = false

  <title>"Builder"</title>
  <main class="flow">
    <header>
      <hgroup>
        <h1>"Builder"</h1>
        <p>
          if @oversees { "Every teacher's routines. " } else { "Your routines. " }
          "Students only see what's been released."
        </p>
      </hgroup>
      <button class="primary" on.click={@is_starting = true}>
        <Icon name={icons.plus}/>"New routine"
      </button>
    </header>
    <DraftTable routines={@routines} shows_teachers={@oversees}/>
  </main>
  if @is_starting { <NewRoutineDialog on.close={@is_starting = false}/> }
}

// The search reads these fields and not the cells, so each word that a cell draws has to be in one.
data Row {
  id: Text,
  title: Text,
  badge: Text?,
  dance: Text,
  level: Level,
  beats: Int,
  teacher: Text,
  status: Status,
  status_text: Text,
  edited_at: Moment,
}

Row is fields.Fields

fn Row.new(draft: ListedDraft) -> Row {
  ListedDraft { summary, status, needs_repair, edited_at } = draft
  Summary { id, title, dance, level, beats, teacher, .. } = summary
  Row {
    id,
    title,
    badge: if needs_repair { labels.needs_repair } else { none },
    dance: dance.title,
    level,
    beats,
    teacher,
    status,
    status_text: status.title,
    edited_at,
  }
}

view DraftTable(routines: List<ListedDraft>, shows_teachers: Bool) {
  live columns = [
    data_table.column("title", "Routine", cell_class: "wrap", also_shows: ["badge"]),
    data_table.column("dance", "Dance", filter: true),
    data_table.column("level", "Level", filter: true),
    data_table.column("beats", "Beats"),
    data_table.column(
      "teacher",
      "Teacher",
      filter: shows_teachers,
      hidden: not shows_teachers,
      cell_class: "wrap",
    ),
    data_table.column("status", "Status", also_shows: ["status_text"]),
    data_table.column("edited_at", "Edited", searchable: false),
  ]
  live table = data_table.table(
    routines.map(it => Row(it)),
    row => row.id,
    @columns,
    default_sort: "-edited_at",
  )

  <data_table.DataTable
    table={@table}
    label="Routines"
    empty="There are no routines yet. Start one, or copy one that's been released."
  >
    view cell(row, field) {
      match field {
        "title" => {
          <a class="row-link" href="/builder/{row.id}">{row.title}</a>
          if row.badge is some(badge) { " " <span class="badge danger">{badge}</span> }
        }
        "level" => <LevelBadge level={row.level}/>
        "status" => <StatusLabel status={row.status}/>
        "edited_at" => <RelativeTime at={row.edited_at} is_past={true}/>
        else => "{@table.cell_text(row, field)}"
      }
    }
  </data_table.DataTable>
}
