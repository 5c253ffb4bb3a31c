// What stops a routine from being released. The builder shows these as a teacher works, and the
// server looks for them again at the moment of release.
import ./figures { Figure, Stance }
import ./plans { Plan }

pub type Fault = withdrawn | broken_join | above_level | other_dance

// `position` counts from 0. For a broken join, it's that of the later figure.
pub data Problem { position: Size, fault: Fault, message: Text }

// `danced` is the plan's figures, in order.
pub fn problems(plan: Plan, danced: [Figure]) -> List<Problem> {
  spec joins_up = every i in 1..danced.size {
    danced[i].pattern.start.foot == danced[i - 1].pattern.end.foot
      and danced[i].pattern.start.hold == danced[i - 1].pattern.end.hold
  }

  spec are_allowed = every figure in danced {
    figure.withdrawal is none
      and figure.dance == plan.dance
      and figure.pattern.level.grade <= plan.heading.level.grade
  }

  claim result.is_empty() == (joins_up and are_allowed)

  // The builder offers links and repairs by these, so each has to be reported at its own place.
  claim every i in 0..danced.size {
    is_reported(result, i, :withdrawn) == (danced[i].withdrawal is not none)
      and is_reported(result, i, :broken_join)
        == (i > 0 and danced[i].pattern.start != danced[i - 1].pattern.end)
  }

  var found = List<Problem>()
  for position in 0..danced.size { found.append(problems_at(plan, danced, position)) }
  found
}

spec fn is_reported(found: [Problem], position: Int, fault: Fault) -> Bool {
  any problem in found { problem.position == position and problem.fault == fault }
}

fn problems_at(plan: Plan, danced: [Figure], position: Size) -> List<Problem> {
  require position < danced.size

  figure = danced[position]
  var found = List<Problem>()
  if figure.is_withdrawn() {
    message = "{figure.name} has been withdrawn from the syllabus."
    found.push(Problem { position, fault: :withdrawn, message })
  }

  if position > 0 and not figure.can_follow(danced[position - 1]) {
    message = describe_join(danced[position - 1], figure)
    found.push(Problem { position, fault: :broken_join, message })
  }

  if figure.pattern.level.grade > plan.heading.level.grade {
    message = "{figure.name} is {figure.pattern.level.title}, and this routine is {plan.heading.level.title}."
    found.push(Problem { position, fault: :above_level, message })
  }

  if figure.dance != plan.dance {
    message = "{figure.name} isn't a {plan.dance.title} figure."
    found.push(Problem { position, fault: :other_dance, message })
  }

  found
}

fn describe_join(earlier: Figure, later: Figure) -> Text {
  (end, start) = (earlier.pattern.end, later.pattern.start)
  "{earlier.name} leaves {contrast(end, start)}, but {later.name} needs {contrast(start, end)}."
}

// Names only what differs from the other stance.
fn contrast(stance: Stance, other: Stance) -> Text {
  if stance.foot == other.foot { return "the couple in {stance.hold.phrase}" }
  if stance.hold == other.hold { return "the {stance.foot.name} foot free" }
  "the {stance.foot.name} foot free in {stance.hold.phrase}"
}
