// Where a teacher arranges a routine.
import icons { Icon }
import ../../share/changes { Change }
import ../../share/checks { Problem }
import ../../share/plans { Plan }
import ../../share/versions
import ../../src/drafts
import ../../src/syllabus
import ./arrangement { Arrangement }
import ./builder_toolbar { BuilderToolbar }
import ./figure_picker { FigurePicker }
import ./labels { LevelBadge, RoutineLength, StatusLabel }
import ./layout { Shell }
import ./remedies { Remedy }

view BuilderScreen(id: Text) at "/builder/{id}" in Shell {
  live draft = await Server.drafts.open(id)
  live syllabus = await Server.syllabus.list()
  live arranging = Server.drafts.arrange.pending.filter(it => it.args.id == id)
  live removing = Server.drafts.remove_entry.pending.filter(it => it.args.id == id)
  live unsaved =
    @arranging.map(it => it.args.change) + @removing.map(it => Change.remove(it.args.entry_id))
  live plan = with_changes(@draft.plan, @unsaved)
  live danced =
    @plan.entries.filter_map(entry => copy @syllabus.first_where(it => it.id == entry.figure_id))
  live problems = checks.problems(@plan, @danced)
  live is_release_flagged = @draft.released is some(released)
    and @syllabus.any(it => it.is_withdrawn() and released.has_figure(it.id))

  // The picker adds before this entry, or else at the end.
  var before: Int? = none
  live position = @plan.entries.find_where(it => it.id == @before) else @plan.entries.size

  fn add(figure_id: Text) {
    Server.drafts.arrange(
      id,
      :insert(plans.new_entries([figure_id]), @plan.entries.get(@position)?.id),
    )
  }

  <title>{@plan.heading.title}</title>
  <main class="flow">
    <header>
      <hgroup>
        <h1>{@plan.heading.title}</h1>
        <p class="row">
          <LevelBadge level={@plan.heading.level}/>
          <RoutineLength dance={@plan.dance} danced={@danced}/>
          if @is_release_flagged {
            <span class="status danger">{labels.needs_repair}</span>
          } else {
            <StatusLabel status={versions.status_of(@plan, @draft.released)}/>
          }
        </p>
      </hgroup>
      <BuilderToolbar
        draft={@draft}
        is_ready={@problems.is_empty() and not @danced.is_empty()}
        is_saving={not @unsaved.is_empty()}
      />
    </header>
    <div class="with-sidebar">
      <div class="stack">
        if not @danced.is_empty() {
          <Readiness problems={@problems} is_release_flagged={@is_release_flagged}/>
        }
        if @is_release_flagged and @problems.is_empty() {
          <p class="alert warning">
            "Students still see a withdrawn figure, until you release your changes."
          </p>
        }
        <Arrangement id={id} plan={@plan} danced={@danced} before={edit @before}>
          // One record of these would be shorter, but then each edit would repeat every search.
          view remedy(problem) {
            <Remedy id={id} plan={@plan} danced={@danced} syllabus={@syllabus} problem={problem}/>
          }
        </Arrangement>
      </div>
      <FigurePicker
        plan={@plan}
        danced={@danced}
        syllabus={@syllabus}
        position={@position}
        on.pick={add(value.id)}
        on.end={@before = none}
      />
    </div>
  </main>
}

// A change that no longer applies is left out. The server will refuse it, and say why.
fn with_changes(saved: Plan, unsaved: [Change]) -> Plan {
  var plan = copy saved
  for change in unsaved {
    plan = change.applied_to(plan) catch _ { continue }
  }

  plan
}

view Readiness(problems: List<Problem>, is_release_flagged: Bool) {
  <p
    id="readiness"
    role="status"
    class="alert"
    class.success={problems.is_empty()}
    class.danger={not problems.is_empty()}
  >
    if problems.is_empty() {
      <Icon name={icons.circle_check}/>"Every figure follows the last."
    } else {
      <Icon name={icons.triangle_alert}/>
      goal = if is_release_flagged { "released again" } else { "released" }
      "{problems.size.with_noun("thing", "things")} to fix before this can be {goal}."
    }
  </p>
}
