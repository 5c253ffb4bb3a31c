// Lets a head teacher fill a new school with the sample syllabus.
import calls
import server/backend { Tx, User }
import ../share/plans { Plan }
import ./access
import ./releases
import ./sample_syllabus { SampleDance }
import ./state { SavedFigure, State }

export mutation load(user: User, edit db: State, edit tx: Tx) {
  access.permit(user.role, :keep_syllabus)
  if db.figures.size() > 0 {
    fail calls.invalid("The sample is only for an empty syllabus.")
  }

  for sample in sample_syllabus.dances() { load_dance(edit db, edit tx, sample) }
}

fn load_dance(edit db: State, edit tx: Tx, sample: SampleDance) {
  var ids = Map<Text, Text>()
  for details in sample.figures {
    id = tx.new_id()
    db.figures.insert(id, SavedFigure { dance: sample.dance, details })
    ids[details.name] = id
  }

  for routine in sample.routines {
    figure_ids = routine.names.map(name => ids.get(name) else panic("the sample lacks a figure"))
    plan = Plan {
      dance: sample.dance,
      heading: routine.heading,
      entries: plans.new_entries(figure_ids),
    }

    releases.check_releasable(db, plan)
    id = db.add_draft(edit tx, plan)
    if db.releases.has(id) { panic("a new routine has no release to replace") }
    db.publish(id, plan, tx.now)
  }
}
