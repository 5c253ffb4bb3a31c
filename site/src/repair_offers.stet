// The repairs for one withdrawn figure, as the builder and the list of repairs both offer them.
import ../../share/counts
import ../../share/figures { Figure }
import ../../share/stretches { Repair, Stretch }
import ../../share/suggestions
import ./passages { NoRoom, PassageLabel, Shortlist }

// A large syllabus can have thousands of wider repairs.
const wider_shown_at_first = 20

// `room` gives the most figures that could go in place of a stretch. `children` lead in to the
// offers, if there are any.
pub view RepairOffers(
  danced: List<Figure>,
  position: Size,
  syllabus: List<Figure>,
  room: fn(Stretch) -> Int,
  option: view(Repair),
  children: view(),
) {
  var has_asked = false
  live wider = stretches.wider(position, danced.size)
  live rooms = Map.of(@wider + [stretches.alone(position)], it => (it, room(it)))

  live own = suggestions.repairs(danced, [stretches.alone(position)], syllabus)
  live own_offered = with_room(@own, @rooms)

  // The wider ones are only listed once they're to be shown.
  live shows_wider = @has_asked or @own_offered.is_empty()
  live others = suggestions.repairs(danced, if @shows_wider { @wider } else { [] }, syllabus)
  live others_offered = with_room(@others, @rooms)
  live has_hidden = not @shows_wider and @wider.any(stretch => {
    suggestions.shortest_repair(danced, stretch, syllabus) is some(size) and size <= @rooms[stretch]
  })

  lost = danced.get(position) else return

  if @own.is_empty() and @others.is_empty() { <NoRepair lost={lost}/> } else { children() }
  <Shortlist items={@own_offered} id={it => key_of(it)}>
    view row(repair) { option(repair) }
  </Shortlist>
  if @has_hidden {
    <button type="button" class="link widen" on.click={@has_asked = true}>
      "Change a neighbor too"
    </button>
  }
  if not @own_offered.is_empty() and not @others_offered.is_empty() {
    <small class="muted">"These change a neighbor too:"</small>
  }
  <Shortlist items={@others_offered} id={it => key_of(it)} shown_at_first={wider_shown_at_first}>
    view row(repair) { option(repair) }
  </Shortlist>
  if @own_offered.size < @own.size or @others_offered.size < @others.size { <NoRoom/> }
}

fn with_room(repairs: [Repair], rooms: Map<Stretch, Int>) -> List<Repair> {
  repairs.filter(it => it.passage.size() <= rooms[it.stretch])
}

fn key_of(repair: Repair) -> Text {
  "{repair.stretch.start} {repair.stretch.end} {repair.passage.ids().join(" ")}"
}

view NoRepair(lost: Figure) {
  <p class="muted">
    "No {lost.pattern.level.title} figure or pair joins up here in {counts.in_beats(lost.pattern.beats)}, "
    "and changing a neighbor doesn't help, so this part has to be rearranged."
  </p>
}

pub view RepairLabel(repair: Repair, danced: List<Figure>) {
  (words, marked) = (taken_out(repair.stretch, danced), marks(repair, danced))

  <PassageLabel passage={repair.passage}>
    if words is not none or not marked.is_empty() {
      <span class="row notes">
        if words is some(it) { <small class="taken-out muted">{it}</small> }
        for mark in marked { <span class="badge warning mark">{mark}</span> }
      </span>
    }
  </PassageLabel>
}

// All that a repair's label says of it but its beats and level, for a screen reader.
pub fn describe(repair: Repair, danced: [Figure]) -> Text {
  var parts: List<Text> = [repair.passage.name()]
  if taken_out(repair.stretch, danced) is some(words) { parts.push(words) }
  (parts + marks(repair, danced)).join(". ")
}

// This is none for a withdrawn figure alone, which the screen has just named.
fn taken_out(stretch: Stretch, danced: [Figure]) -> Text? {
  if stretch.size() == 1 { return none }
  names = danced[stretch.start..stretch.end].map(it => it.name)
  "In place of {stretch.start + 1}–{stretch.end}: {names.join(", ")}"
}

fn marks(repair: Repair, danced: [Figure]) -> List<Text> {
  var found = List<Text>()
  if repair.starts_differently(danced) { found.push("Starts differently") }
  if repair.ends_differently(danced) { found.push("Ends differently") }
  found
}
