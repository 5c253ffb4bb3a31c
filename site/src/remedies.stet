// A problem in the builder, with the ways to mend it.
import ../../share/changes { Change }
import ../../share/checks { Problem }
import ../../share/cues
import ../../share/figures { Figure }
import ../../share/plans { Plan }
import ../../share/stretches { Repair, Stretch }
import ../../share/suggestions
import ../../src/drafts
import ./passages { NoRoom, PassageLabel, Shortlist }
import ./repair_offers { RepairLabel, RepairOffers }

pub view Remedy(
  id: Text,
  plan: Plan,
  danced: List<Figure>,
  syllabus: List<Figure>,
  problem: Problem,
) {
  <div class="remedy stack" class.at-join={problem.fault is :broken_join}>
    <p class="danger">{problem.message}</p>
    if problem.fault is :withdrawn {
      <Replacements
        id={id}
        plan={plan}
        danced={danced}
        syllabus={syllabus}
        position={problem.position}
      />
    } else if problem.fault is :broken_join {
      <Links id={id} plan={plan} danced={danced} syllabus={syllabus} position={problem.position}/>
    }
  </div>
}

view Replacements(
  id: Text,
  plan: Plan,
  danced: List<Figure>,
  syllabus: List<Figure>,
  position: Size,
) {
  <RepairOffers
    danced={danced}
    position={position}
    syllabus={syllabus}
    room={stretch => plan.room() + stretch.size()}
  >
    <small>"Replace it with:"</small>
    view option(repair) {
      <button
        class="plain passage"
        aria-label="Replace it with {repair_offers.describe(repair, danced)}"
        on.click={await Server.drafts.arrange(id, replacing(plan, danced, repair))}
      >
        <RepairLabel repair={repair} danced={danced}/>
      </button>
    }
  </RepairOffers>
}

fn replacing(plan: Plan, danced: [Figure], repair: Repair) -> Change {
  Stretch { start, end } = repair.stretch
  handovers = cues.handovers(plan.entries[start..end], danced[start..end], repair.passage)
  :replace(handovers, plans.new_entries(repair.passage.ids()))
}

view Links(id: Text, plan: Plan, danced: List<Figure>, syllabus: List<Figure>, position: Size) {
  live found = suggestions.links(plan, danced, position, syllabus)
  live offered = @found.filter(it => it.size() <= plan.room())

  entry = plan.entries.get(position) else return

  if @found.is_empty() { return }

  <small>"Link them with:"</small>
  <Shortlist items={@offered} id={it => it.ids().join(" ")}>
    view row(passage) {
      <button
        class="plain passage"
        aria-label="Link them with {passage.name()}"
        on.click={
          await Server.drafts.arrange(id, :insert(plans.new_entries(passage.ids()), entry.id))
        }
      >
        <PassageLabel passage={passage}/>
      </button>
    }
  </Shortlist>
  if @offered.size < @found.size { <NoRoom/> }
}
