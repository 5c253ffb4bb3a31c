// Figures and routines to try the app with. They're simplified from the International style, and
// aren't any society's syllabus.
import ../share/figures { Beats, Dance, Details, FigureName, Level, Note, Pattern, Stance, Timing }
import ../share/plans { Heading }

pub data SampleDance { dance: Dance, figures: List<Details>, routines: List<SampleRoutine> }
pub data SampleRoutine { heading: Heading, names: List<Text> }

pub fn dances() -> List<SampleDance> { [waltz(), quickstep(), rumba()] }

const left = Stance { foot: :left, hold: :closed }
const right = Stance { foot: :right, hold: :closed }
const promenade = Stance { foot: :right, hold: :promenade }
const left_open = Stance { foot: :left, hold: :open }
const right_open = Stance { foot: :right, hold: :open }
const fan = Stance { foot: :left, hold: :fan }

fn figure(
  level: Level,
  name: FigureName,
  beats: Beats,
  timing: Timing,
  start: Stance,
  end: Stance,
  note: Note = "",
) -> Details {
  Details { name, pattern: Pattern { level, beats, start, end }, timing, note }
}

fn waltz() -> SampleDance {
  SampleDance {
    dance: :waltz,
    figures: [
      figure(:bronze, "Right Closed Change", 3, "1 2 3", right, left),
      figure(:bronze, "Left Closed Change", 3, "1 2 3", left, right),
      figure(:bronze, "Natural Turn", 6, "1 2 3, 1 2 3", right, right),
      figure(:bronze, "Reverse Turn", 6, "1 2 3, 1 2 3", left, left),
      figure(:bronze, "Natural Spin Turn", 6, "1 2 3, 1 2 3", right, right),
      figure(:bronze, "Whisk", 3, "1 2 3", left, promenade, note: "Cross loosely behind on 3."),
      figure(:bronze, "Back Whisk", 3, "1 2 3", left, promenade),
      figure(:bronze, "Chassé from Promenade", 3, "1 2& 3", promenade, right),
      figure(:bronze, "Hesitation Change", 6, "1 2 3, 1 2 3", right, left),
      figure(:bronze, "Outside Change", 3, "1 2 3", left, right),
      figure(:bronze, "Reverse Corté", 3, "1 2 3", right, left),
      figure(:bronze, "Double Reverse Spin", 3, "1 2& 3", left, left),
      figure(:silver, "Open Telemark", 3, "1 2 3", left, promenade),
      figure(:silver, "Open Impetus", 3, "1 2 3", left, promenade),
      figure(:silver, "Weave from Promenade", 6, "1 2 3, 1 2 3", promenade, right),
      figure(:silver, "Wing", 3, "1 2 3", promenade, left),
      figure(:silver, "Turning Lock", 3, "1& 2 3", right, right),
      figure(:gold, "Fallaway Reverse and Slip Pivot", 3, "1& 2 3", left, left),
      figure(:gold, "Hover Corté", 3, "1 2 3", right, left),
      figure(:gold, "Contra Check", 3, "1 2 3", left, promenade),
    ],
    routines: [
      SampleRoutine {
        heading: Heading {
          title: "First Steps Waltz",
          note: "Begin facing diagonally to the wall. It ends where it starts, so keep going round.",
        },
        names: [
          "Natural Turn",
          "Right Closed Change",
          "Reverse Turn",
          "Double Reverse Spin",
          "Whisk",
          "Chassé from Promenade",
        ],
      },
      SampleRoutine {
        heading: Heading {
          title: "Silver Medal Waltz",
          level: :silver,
          note: "Two phrases of eight bars. Lower at the end of each 3, and not before.",
        },
        names: [
          "Natural Spin Turn",
          "Turning Lock",
          "Hesitation Change",
          "Double Reverse Spin",
          "Open Telemark",
          "Wing",
          "Reverse Turn",
          "Whisk",
          "Weave from Promenade",
          "Reverse Corté",
          "Open Impetus",
          "Chassé from Promenade",
        ],
      },
    ],
  }
}

fn quickstep() -> SampleDance {
  SampleDance {
    dance: :quickstep,
    figures: [
      figure(:bronze, "Quarter Turn to Right", 6, "S Q Q S", right, right),
      figure(:bronze, "Progressive Chassé", 6, "S Q Q S", right, right),
      figure(:bronze, "Forward Lock", 6, "S Q Q S", right, right),
      figure(:bronze, "Natural Spin Turn", 10, "S Q Q S S S", right, right),
      figure(:bronze, "Half Natural Turn", 4, "S Q Q", right, left),
      figure(:bronze, "Back Lock", 6, "S Q Q S", left, left),
      figure(:bronze, "Running Finish", 4, "S Q Q", left, right),
      figure(:bronze, "Chassé Reverse Turn", 4, "S Q Q", left, right),
      figure(:silver, "Fishtail", 8, "S Q Q Q Q S", right, right),
      figure(:silver, "Four Quick Run", 8, "S Q Q Q Q S", right, right),
      figure(:silver, "Quick Open Reverse", 4, "S Q Q", left, right),
    ],
    routines: [
      SampleRoutine {
        heading: Heading {
          title: "Friday Social Quickstep",
          note: "Take small steps on a full floor.",
        },
        names: [
          "Quarter Turn to Right",
          "Progressive Chassé",
          "Forward Lock",
          "Half Natural Turn",
          "Back Lock",
          "Running Finish",
        ],
      },
    ],
  }
}

fn rumba() -> SampleDance {
  SampleDance {
    dance: :rumba,
    figures: [
      figure(:bronze, "Basic Movement", 8, "Q Q S, Q Q S", left, left),
      figure(:bronze, "Cucaracha to Left", 4, "Q Q S", left, right),
      figure(:bronze, "Cucaracha to Right", 4, "Q Q S", right, left),
      figure(:bronze, "Fan", 8, "Q Q S, Q Q S", left, fan),
      figure(:bronze, "Closed Hip Twist", 8, "Q Q S, Q Q S", left, fan),
      figure(:bronze, "Alemana", 8, "Q Q S, Q Q S", fan, left),
      figure(:bronze, "Hockey Stick", 8, "Q Q S, Q Q S", fan, left_open),
      figure(:bronze, "New York to Left Side", 4, "Q Q S", left_open, right_open),
      figure(:bronze, "New York to Right Side", 4, "Q Q S", right_open, left_open),
      figure(:bronze, "Spot Turn to Left", 4, "Q Q S", right_open, left),
      figure(:silver, "Open Hip Twist", 8, "Q Q S, Q Q S", left_open, fan),
      figure(:silver, "Spiral", 8, "Q Q S, Q Q S", left, fan),
    ],
    routines: [
      SampleRoutine {
        heading: Heading { title: "Bronze Medal Rumba" },
        names: [
          "Basic Movement",
          "Fan",
          "Hockey Stick",
          "New York to Left Side",
          "Spot Turn to Left",
          "Closed Hip Twist",
          "Alemana",
        ],
      },
    ],
  }
}
