// Suggestions of one or two figures, as the builder and the list of repairs both show them.
import ../../share/counts
import ../../share/gaps { Passage }
import ../../share/plans
import ./labels { LevelBadge }

pub view Shortlist<T>(items: List<T>, id: fn(T) -> Text, shown_at_first: Int = 4, row: view(T)) {
  var shows_all = false

  if items.is_empty() { return }

  <div class="passages">
    for i, item in items if @shows_all or i < shown_at_first key id(item) { row(item) }
    if not @shows_all and items.size > shown_at_first {
      <button type="button" class="link" on.click={@shows_all = true}>
        "Show all {items.size}"
      </button>
    }
  </div>
}

pub view NoRoom() {
  <p class="muted">
    "Choices that would take this routine past {plans.max_entries} figures are left out."
  </p>
}

// `children` go under the rest.
pub view PassageLabel(passage: Passage, children: view()) {
  <span class="passage-label">
    <span class="passage-name">{passage.name()}</span>
    <small class="passage-beats muted">
      if passage.second is some(second) {
        "{passage.first.pattern.beats} + {second.pattern.beats} beats"
      } else {
        {counts.in_beats(passage.beats())}
      }
    </small>
    <LevelBadge level={passage.level()}/>
    children()
  </span>
}
