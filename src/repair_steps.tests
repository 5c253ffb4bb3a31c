// The steps that the scenes about repairs share. Figures count from 1 here, as on the screen.
import calls { ExportCall, Seen }
import test_tabs { BrowserTab, css }
import server/scenarios { TestClient }
import ../share/picks { Choice }
import ../share/plans { Cue, Entry }
import ../share/stretches { Stretch }
import ./drafts
import ./repairs
import ./routines
import ./school { School, first_steps }

pub fn choosing(school: School, first: Size, last: Size, names: [Str]) -> Choice {
  figure_ids = names.map(name => school.figure(name).id)
  Choice { stretch: Stretch { start: first - 1, end: last }, figure_ids }
}

// The teacher opens the routine now, and this is what they send.
pub fn repairing(teacher: TestClient, id: Str, choices: [Choice]) -> ExportCall<()> {
  Server.repairs.apply(Seen.of(teacher.send(Server.routines.open(id))), choices)
}

pub fn repair(teacher: TestClient, id: Str, choices: [Choice]) {
  teacher.send(repairing(teacher, id, choices))
}

// ## In the small school

// The pair that can replace a Natural Turn.
pub const two_changes: [Str] = ["Right Change", "Left Change"]

// Releases a routine, and then withdraws its Natural Turn.
pub fn damaged(school: School, names: [Str] = ["Chassé", "Natural Turn", "Right Change"]) -> Text {
  id = school.draft("First Waltz", names)
  school.release(id)
  school.withdraw("Natural Turn")
  id
}

pub type Padding = before | after

// Arranges a routine of this size, which has the named figures and a run of changes. The run meets
// them on the right foot.
pub fn padded(school: School, size: Size, names: [Str], padding: Padding) -> Text {
  id = school.draft("Long Waltz", names)
  (ids, count) = (two_changes.map(name => school.figure(name).id), size - names.size)
  (offset, next_id) = if padding is :before { (count, some(0)) } else { (0, none) }
  run = List.filled_by(count, i => Entry { id: names.size + i, figure_id: ids[(offset + i) % 2] })
  school.tess.send(Server.drafts.arrange(id, :insert(run, next_id)))
  id
}

// ## In the sample

// Releases First Steps Waltz with these cues, and withdraws one of its figures.
pub fn first_steps_without(name: Str, written: [Cue] = []) -> (School, Text) {
  (school, id) = first_steps()
  for i, cue in written { school.write_cue(id, i, cue) }
  school.release(id)
  school.withdraw(name)
  (school, id)
}

// Its figure 4, which has only wider repairs. `hesitation` is one for 3–4, and `natural` for 4–6.
pub const spin = "Double Reverse Spin"
pub const hesitation: [Str] = ["Left Closed Change", "Hesitation Change"]
pub const natural: [Str] = ["Left Closed Change", "Natural Turn"]

// The builder's button for a third.
pub const for_2_to_4 = "Replace it with Hesitation Change, then Reverse Turn. In place of 2–4: Right Closed Change, Reverse Turn, Double Reverse Spin"

// ## On the Repairs screen

pub const first_steps_form = "[aria-label='First Steps Waltz']"
pub const repair_button = css("{first_steps_form} button", text: "Repair and release")

pub fn name_of(passage: [Str]) -> Text { passage.join(", then ") }

// Each repair that's shown in this part of the screen, as in "3–4 Whisk" or "Whisk".
pub fn offers(tab: BrowserTab, within: Str) -> List<Text> {
  names = tab.texts(css("{within} .passage-name"))
  spans =
    tab.texts(css("{within} .taken-out")).map(it => "{it.cut(':').0.replace("In place of ", "")} ")
  own_count = names.size - spans.size
  List.filled_by(names.size, i => "{spans.get(i - own_count) else ""}{names[i]}")
}

// Picks a repair for one of First Steps Waltz's withdrawn figures, which is named by its number.
pub fn pick(tab: BrowserTab, number: Int, offer: Str) {
  loss = "{first_steps_form} [aria-label^='Replace {number}.']"
  position = offers(tab, loss).find(offer) else panic("that isn't offered")
  tab.click(css("{loss} .passage:nth-child({position + 1}) input"))
}
