// A problem in the builder, with the ways to mend it.
import ../../share/checks { Problem }
import ../../share/cues
import ../../share/figures { Figure }
import ../../share/gaps { Passage }
import ../../share/plans { Plan }
import ../../share/stretches { Repair, Stretch }
import ../../share/suggestions
import ../../src/drafts
import ./passages { NoRoom, PassageLabel, Shortlist }
import ./repair_offers { RepairLabel, RepairOffers }

pub view Remedy(
  id: Text,
  plan: Plan,
  danced: List<Figure>,
  syllabus: List<Figure>,
  problem: Problem,
) {
  live position = problem.position
  live links = if problem.fault is :broken_join {
    suggestions.links(plan, danced, @position, syllabus)
  } else {
    []
  }

  fn replace_with(repair: Repair) {
    Stretch { start, end } = repair.stretch
    handovers = cues.handovers(plan.entries[start..end], danced[start..end], repair.passage)
    await Server.drafts.arrange(id, :replace(handovers, plans.new_entries(repair.passage.ids())))
  }

  fn link_with(passage: Passage, before: Int) {
    await Server.drafts.arrange(id, :insert(plans.new_entries(passage.ids()), before))
  }

  <div class="remedy stack" class.at-join={problem.fault is :broken_join}>
    <p class="danger">{problem.message}</p>
    if problem.fault is :withdrawn {
      <RepairOffers
        danced={danced}
        position={@position}
        syllabus={syllabus}
        room={stretch => plan.room() + stretch.size()}
      >
        <small>"Replace it with:"</small>
        view option(repair) {
          <button
            class="plain passage"
            aria-label="Replace it with {repair_offers.describe(repair, danced)}"
            on.click={await replace_with(repair)}
          >
            <RepairLabel repair={repair} danced={danced}/>
          </button>
        }
      </RepairOffers>
    } else if plan.entries.get(@position) is some(entry) {
      <Links found={@links} room={plan.room()} on.pick={await link_with(value, entry.id)}/>
    }
  </div>
}

// `room` is how many more figures the routine can take.
view Links(found: List<Passage>, room: Int, on.pick: Passage) {
  live offered = found.filter(it => it.size() <= room)

  if found.is_empty() { return }

  <small>"Link them with:"</small>
  <Shortlist items={@offered} id={it => it.ids().join(" ")}>
    view row(passage) {
      <button
        class="plain passage"
        aria-label="Link them with {passage.name()}"
        on.click={await on.pick(passage)}
      >
        <PassageLabel passage={passage}/>
      </button>
    }
  </Shortlist>
  if @offered.size < found.size { <NoRoom/> }
}
