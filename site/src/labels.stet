// The small labels that name a level or a stance in the same way on every screen.
import ../../share/figures { Level, Stance }

pub view LevelBadge(level: Level) {
  <span class="badge level level-{level.name}">{level.title}</span>
}

pub view StanceLabel(stance: Stance) {
  <span class="stance">
    <b class="foot-{stance.foot.name}">{stance.foot.title}</b>" · {stance.hold.title}"
  </span>
}
