// The small labels that give a level, a stance or a length in the same way on every screen.
import ../../share/counts
import ../../share/figures { Dance, Figure, Level, Stance }

pub view LevelBadge(level: Level) {
  <span class="badge level level-{level.name}">{level.title}</span>
}

pub view StanceLabel(stance: Stance) {
  <span class="stance">
    <b class="foot-{stance.foot.name}">{stance.foot.title}</b>" · {stance.hold.title}"
  </span>
}

pub view RoutineLength(dance: Dance, danced: List<Figure>) {
  live beats = counts.total_beats(danced)

  <span>
    "{dance.title} · {danced.size.with_noun("figure", "figures")} · "
    "{counts.in_beats(@beats)} · {counts.in_bars(@beats, dance)}"
  </span>
}
