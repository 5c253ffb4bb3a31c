// A problem in the builder, with the ways to mend it.
import ../../share/checks { Problem }
import ../../share/cues { Handover }
import ../../share/figures { Figure }
import ../../share/gaps { Passage }
import ../../share/plans { Entry, Plan }
import ../../share/stretches
import ../../share/suggestions
import ../../src/drafts
import ./passages { NoRepair, PassageLabel, Passages }

pub view Remedy(
  id: Text,
  plan: Plan,
  danced: List<Figure>,
  listed: List<Figure>,
  problem: Problem,
) {
  position = problem.position
  entry = plan.entries.get(position) else return
  figure = danced.get(position) else return

  <div class="remedy stack" class.at-join={problem.fault is :broken_join}>
    <p class="danger">{problem.message}</p>
    if problem.fault is :withdrawn {
      options = suggestions.repairs(danced, [stretches.alone(position)], listed).map(it => it.passage)
      if options.is_empty() { <NoRepair lost={figure}/> }
      <Offers
        lead="Replace it with"
        options={options}
        room={plan.room() + 1}
        on.pick={await Server.drafts.arrange(id, :replace([Handover { id: entry.id, heir: 0 }], value))}
      />
    } else if problem.fault is :broken_join {
      <Offers
        lead="Link them with"
        options={suggestions.links(plan, danced, position, listed)}
        room={plan.room()}
        on.pick={await Server.drafts.arrange(id, :insert(value, entry.id))}
      />
    }
  </div>
}

view Offers(lead: Str, options: List<Passage>, room: Int, on.pick: List<Entry>) {
  if options.is_empty() { return }

  <small>"{lead}:"</small>
  <Passages options={options} room={room}>
    view option(passage) {
      <button
        class="plain passage"
        aria-label="{lead} {passage.name()}"
        on.click={await on.pick(plans.new_entries(passage.ids()))}
      >
        <PassageLabel passage={passage}/>
      </button>
    }
  </Passages>
}
