// Short ways for a test to write a figure or a plan.
import ./figures { Beats, Figure, FigureName, Level, Pattern, Stance, Withdrawal }
import ./plans { Entry, Heading, Plan }

pub const left = Stance { foot: :left, hold: :closed }
pub const right = Stance { foot: :right, hold: :closed }
pub const promenade = Stance { foot: :right, hold: :promenade }

// A waltz figure, whose id is its name.
pub fn sketch(
  name: FigureName,
  start: Stance,
  end: Stance,
  beats: Beats = 3,
  level: Level = :bronze,
) -> Figure {
  Figure { id: name, dance: :waltz, name, pattern: Pattern { level, beats, start, end } }
}

pub fn withdrawn(figure: Figure) -> Figure {
  Figure { ..figure, withdrawal: Withdrawal { at: Moment.epoch(), reason: "" } }
}

// Each entry's id is its position.
pub fn plan_for(danced: [Figure], level: Level = :bronze) -> Plan {
  entries = List.filled_by(danced.size, i => Entry { id: i, figure_id: danced[i].id })
  Plan { dance: :waltz, heading: Heading { title: "Waltz", level }, entries }
}
