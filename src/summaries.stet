// As much of a routine as a list of them shows.
import json { Json }
import ../share/counts
import ../share/figures { Dance, Level }
import ../share/plans { Plan }
import ./account
import ./state { State }

// One figure's share of a routine.
pub data Segment { beats: Int, is_withdrawn: Bool }

pub data Summary {
  key id: Text,
  title: Text,
  dance: Dance,
  level: Level,
  teacher: Text,
  beats: Int,
  segments: List<Segment>,
  uses_withdrawn: Bool,
}

// A page that was opened before a deploy still reads that field by its first name.
pub Summary is Json { uses_withdrawn as "needs_repair" }

pub fn summarize(db: State, id: Str, plan: Plan) -> Summary {
  claim result.id == id and result.uses_withdrawn == db.uses_withdrawn(plan)

  danced = db.figures_in(plan)
  Summary {
    id,
    title: plan.heading.title,
    dance: plan.dance,
    level: plan.heading.level,
    teacher: account.name_of(db, db.teacher_of(id)),
    beats: counts.total_beats(danced),
    segments: danced.map(it => Segment {
      beats: it.pattern.beats,
      is_withdrawn: it.is_withdrawn(),
    }),
    uses_withdrawn: db.needs_repair(plan),
  }
}
