// Suggestions of one or two figures, as the builder and the list of repairs both show them.
import ../../share/counts
import ../../share/figures { Figure }
import ../../share/gaps { Passage }
import ../../share/plans
import ./labels { LevelBadge }

const shown_at_first = 4

// `room` is the most figures that could go in this place.
pub view Passages(options: List<Passage>, room: Int, option: view(Passage)) {
  var shows_all = false
  live offered = options.filter(it => it.size() <= room)

  <div class="passages">
    for i, passage in @offered if @shows_all or i < shown_at_first key passage.ids().join(" ") {
      option(passage)
    }
    if not @shows_all and @offered.size > shown_at_first {
      <button type="button" class="link" on.click={@shows_all = true}>
        "Show all {@offered.size}"
      </button>
    }
    if @offered.size < options.size {
      <p class="muted">
        "Choices that would take this routine past {plans.max_entries} figures are left out."
      </p>
    }
  </div>
}

pub view PassageLabel(passage: Passage) {
  <span class="passage-name">{passage.name()}</span>
  <small class="passage-beats muted">
    if passage.second is some(second) {
      "{passage.first.pattern.beats} + {second.pattern.beats} beats"
    } else {
      {counts.in_beats(passage.beats())}
    }
  </small>
  <LevelBadge level={passage.level()}/>
}

pub view NoRepair(lost: Figure) {
  <p class="muted">
    "No {lost.pattern.level.title} figure or pair joins up here in {counts.in_beats(lost.pattern.beats)}, so this part has to be rearranged."
  </p>
}
