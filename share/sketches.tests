// Short ways for a test to write a figure.
import ./figures { Beats, Figure, FigureName, Level, Pattern, Stance }

pub const left = Stance { foot: :left, hold: :closed }
pub const right = Stance { foot: :right, hold: :closed }
pub const promenade = Stance { foot: :right, hold: :promenade }

// A waltz figure, whose id is its name.
pub fn sketch(
  name: FigureName,
  start: Stance,
  end: Stance,
  beats: Beats = 3,
  level: Level = :bronze,
) -> Figure {
  Figure { id: name, dance: :waltz, name, pattern: Pattern { level, beats, start, end } }
}
