// The small labels that several screens use.
import ../../share/counts
import ../../share/figures { Dance, Figure, Level, Stance }
import ../../share/versions { Status }

pub const needs_repair = "Needs repair"

pub view LevelBadge(level: Level) {
  <span class="badge level level-{level.name}">{level.title}</span>
}

pub view StanceLabel(stance: Stance) {
  <span class="stance">
    <b class="foot-{stance.foot.name}">{stance.foot.title}</b>{after_foot(stance)}
  </span>
}

// What a StanceLabel says, for a search to find.
pub fn stance_text(stance: Stance) -> Text { stance.foot.title + after_foot(stance) }

fn after_foot(stance: Stance) -> Text { " · {stance.hold.title}" }

pub view RoutineLength(dance: Dance, danced: List<Figure>) {
  live beats = counts.total_beats(danced)

  <span>
    "{dance.title} · {danced.size.with_noun("figure", "figures")} · "
    "{counts.in_beats(@beats)} · {counts.in_bars(@beats, dance)}"
  </span>
}

pub view StatusLabel(status: Status) {
  <span class="status" class.success={status is :released} class.warning={status is :changed}>
    {status.title}
  </span>
}
