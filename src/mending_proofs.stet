// The proof that every offer is accepted, and what the other proofs of mending.stet need.
part of mending

// Whichever offers a teacher picks, the server takes them, if they finish the job and the cues fit.
// `routines.describe` and `syllabus.list` claim that the page is sent such a `danced` and `listed`.
pub proof fn offers_are_enough(
  db: State,
  plan: Plan,
  danced: [Figure],
  listed: [Figure],
  picks: [Repair],
  choices: [Choice],
) {
  require db.are_figures_of(plan, danced) and db.is_syllabus(listed)
  require suggestions.finish_the_job(picks, danced, listed)
  require choices.size == picks.size and every i in 0..picks.size {
    choices[i].stretch == picks[i].stretch
      and choices[i].figure_ids == picks[i].passage.ids()
      and has_room_for_cues(db, plan, danced, choices[i])
  }

  claim are_enough(db, plan, danced, choices)
}
