// What a figure is. The server and the page both use these types.

// `tempo` is the music's usual speed, in beats a minute.
pub table Dance  | title: Str       | beats_per_bar: Int | tempo: Int {
  waltz          | "Waltz"          | 3                  | 87
  tango          | "Tango"          | 4                  | 128
  foxtrot        | "Foxtrot"        | 4                  | 116
  quickstep      | "Quickstep"      | 4                  | 200
  viennese_waltz | "Viennese Waltz" | 3                  | 177
  cha_cha        | "Cha Cha"        | 4                  | 124
  rumba          | "Rumba"          | 4                  | 104
  samba          | "Samba"          | 2                  | 102
  paso_doble     | "Paso Doble"     | 2                  | 122
  jive           | "Jive"           | 4                  | 172
}

// From the easiest to the hardest.
pub table Level | title: Str | grade: Int {
  bronze        | "Bronze"   | 1
  silver        | "Silver"   | 2
  gold          | "Gold"     | 3
}

// The claims about levels compare their grades, as the code does.
claim Level.bronze.grade < Level.silver.grade < Level.gold.grade

pub table Foot | title: Str {
  left         | "Left foot"
  right        | "Right foot"
}

// `phrase` is for the middle of a sentence.
pub table Hold      | title: Str          | phrase: Str {
  closed            | "Closed"            | "closed hold"
  outside_partner   | "Outside partner"   | "outside partner position"
  promenade         | "Promenade"         | "promenade"
  counter_promenade | "Counter promenade" | "counter promenade"
  open              | "Open"              | "open hold"
  fan               | "Fan"               | "fan position"
  shadow            | "Shadow"            | "shadow position"
}

// How a couple stands between two figures. `foot` is the leader's free foot, which moves next.
pub data Stance { foot: Foot, hold: Hold }

// A form shows the message that follows each `where`.
pub type FigureName = Text
  where not it.is_blank() and it.char_count() <= 60, "Enter a name of up to 60 characters."

pub type Beats = Int where 1 <= it <= 64, "Enter from 1 to 64 beats."
pub type Timing = Text where it.char_count() <= 60, "Keep the timing to 60 characters."
pub type Note = Text where it.char_count() <= 500, "Keep this to 500 characters."

// The parts of a figure that decide where it fits in a routine.
pub data Pattern { level: Level, beats: Beats, start: Stance, end: Stance }

// What a head teacher writes about a figure. `timing` is how it's counted aloud, as in "1 2& 3".
pub data Details { name: FigureName, pattern: Pattern, timing: Timing = "", note: Note = "" }

pub data Withdrawal { at: Moment, reason: Note }

pub data Figure {
  key id: Text,
  dance: Dance,
  name: FigureName,
  pattern: Pattern,
  timing: Timing = "",
  note: Note = "",
  withdrawal: Withdrawal? = none,
}

pub fn Figure.is_withdrawn(self) -> Bool { @withdrawal is not none }

pub fn Figure.can_follow(self, previous: Figure) -> Bool { @pattern.start == previous.pattern.end }

pub fn Figure.details(self) -> Details {
  Details { name: @name, pattern: @pattern, timing: @timing, note: @note }
}
