# Notes

## Open questions
None.

## Rules that always hold
Who may do what:
- A visitor sees nothing until they sign in.
- Nobody gets an account without an invitation, apart from a head teacher named in the server's settings.
- An invitation never works once the person it belongs to has been disabled or could no longer send it.
- A student sees the syllabus and the released routines, and changes neither.
- A teacher also builds, releases, repairs, takes back and deletes their own routines, and invites, disables or enables students.
- A head teacher also keeps the syllabus, gives out roles, and can work on any teacher's routine, which stays that teacher's.
- Nobody sees a draft but its teacher and a head teacher. Only they see a routine's previous release, or go back to it.
- Nobody sees or changes someone else's practice list, except that a routine leaves every list while it isn't released.

Routines:
- Each figure in a released routine starts on the foot and in the hold that the last one leaves.
- A released routine has at least one figure. All are from its dance, and none is above its level.
- Nobody can release a routine that uses a withdrawn figure, even one withdrawn while they were editing.
- Nobody releases a draft that has changed since they saw it.
- Students see none of a teacher's edits until those are released.
- A routine is "Changed since release" only if its draft is a different version from its release.
- Releasing the same version again never changes the previous release.
- Going back gives students just the version that the teacher was shown, or changes nothing.
- Going back never changes the draft, or shows students an edit that was never released.

The syllabus:
- A figure is never deleted, and never moves to another dance.
- A figure's level, beats, feet and holds don't change while a released routine uses it.
- When a figure is withdrawn, every routine that uses it is flagged.

Repairs:
- A repair replaces a stretch, which is one to three figures in a row, at least one of them withdrawn. It puts in one or two figures that are still taught.
- A repair keeps its stretch's beats and level, and the repaired release joins up throughout. The level of several figures is the hardest one's.
- A repair changes no figure or cue outside the stretches that the teacher picked.
- The warning before a withdrawal calls a routine repairable just when some set of offered repairs would finish the job.
- A repair never loses a cue unless the teacher chose to drop that very cue.
- A repair never shows students a cue that hasn't been released.

Counting along:
- Nothing clicks unless the page offers Stop, and Stop brings silence.

## Other rules
- A request to join is refused, and mails no code. The sign-in screen says to ask a teacher for an invitation.
- An unaccepted invitation belongs to whoever last sent it or changed its role. Asking for the role that it already has doesn't count, and nor does a new link from "Forgot your password?".
- Disabling someone cancels all of their invitations, and demoting them cancels those that their new role couldn't send. That includes expired and disabled ones. Whoever does it is told how many, if any.
- Enabling or promoting someone again brings no invitation back. People who have already accepted stay.
- A teacher may enable a student whom a head teacher disabled.
- A figure's ending foot is the one that it leaves free, so the next figure starts on that same foot. All feet are the leader's.
- A release goes to all students.
- A release goes by the syllabus as it is at that moment, even if a figure's beats were just corrected.
- Students still see a flagged routine, with the withdrawn figure marked, until its teacher repairs it or takes it back.
- A count ends as soon as its routine leaves the screen, even by signing out or by the session ending, or a new release takes its place there. It never starts again by itself. It goes on while its tab is behind another, and such a tab only learns of a release once it's shown.
- A draft may have broken joins. Only releasing it needs them mended.
- Two figures of one dance can't share a name, even if one is withdrawn. A withdrawn figure can be reinstated.
- A routine has up to 100 figures, and its dance is chosen once, when it's started.
- A repair never starts with its stretch's first figure, or ends with its last.
- Each withdrawn figure lists the repairs of every stretch that it's in. The wider ones wait behind "Change a neighbor too", unless nothing else is offered, and each names the figures that it takes out. Past 4 repairs of the figure alone, or 20 wider ones, the rest wait behind "Show all".
- A repair that changes the routine's starting or ending foot or hold is marked "Starts differently" or "Ends differently", or both.
- Repairs are offered in this order: shorter stretches, unmarked ones, those where no new figure stands next to the same figure, singles before pairs, earlier stretches, and then the syllabus's order. A routine's first and last figures don't count as next to each other.
- In "Find a figure", an offered figure whose whole name is typed is highlighted where it stands in its group, even if it doesn't join up. Capitals and spaces at either end make no difference, but accents do. Otherwise the first is highlighted.
- Undo puts a removed figure back with its cue, after the nearest figure that came before it and is still there. It's refused if the routine has filled up meanwhile.
- Any teacher can copy a released routine into a draft of their own.
- When a release, a repair or going back gives students a different version, the one that it replaces becomes the routine's only previous release, with the date that it was last released. So going back twice undoes it.
- Two versions are the same if their title, level, note, figures and cues are, even if a figure was removed and added anew. Spaces of any kind at either end of a title, note or cue make no difference, including tabs and line breaks. Any other change to one does, and each is saved and released as it was typed.
- A routine is Released whenever its draft is the same version as its release, and then offers neither "Release changes" nor "Discard changes".
- Taking a routine back forgets its previous release. A copy starts with none, and so does a routine that was saved before the app kept them.
- "Go back to the previous release" asks first, with that version's title, level, figures, beats and release date. Students then get it dated now, and keep their stars.
- Going back is refused if, since the teacher was asked, the routine has been taken back or released again, even as the same version, or one of that version's figures has been changed in the syllabus. An edit to the draft doesn't stop it.
- Going back is a release, so it's refused while that version has a withdrawn figure, or a correction has left it with a broken join or a figure above its level. So a repair can only be undone once its withdrawn figures are reinstated. The menu still offers it, and the refusal says why.
- A figure that's only in a previous release can still be corrected, and withdrawing it flags nothing.
- All of a released routine's withdrawn figures are repaired in one go. That releases none of the draft's other edits. The server refuses picks that overlap or leave a withdrawn figure.
- A pick settles every withdrawn figure in its stretch, and clears any earlier pick that it overlaps.
- The draft gets a repair only if that stretch still stands there, together and in order, and the repair fits, cues included. Otherwise that part of the draft stays as it is. A figure that was removed and added anew doesn't count as still standing, though one brought back by Undo does. So a repair can leave a draft that was Released as "Changed since release".
- Repairs shows a box, "Keep this cue", for the released cue of each withdrawn figure and of each figure in a picked stretch. Each place has its own, which is ticked at first, and again if a different cue is released there. An unticked cue is dropped, but only if its figure is replaced.
- A kept cue follows its figure if that's among the new ones (the first, if both are). Otherwise it goes to the new figure that's being danced on the beat where its old one began.
- Cues that land on one figure are joined in their old order, with "; " between, even if they're the same. If that passes 120 characters, the repair is refused, and nothing is cut short. A cue that's only spaces counts as none.
- Where the draft gets the repair too, its own cues move in the same way. One is dropped only if its box was unticked and it's exactly the released cue, spaces and all. A draft whose cue was cleared still has none.
- In the builder, "Replace it with" offers the same repairs, and always moves every cue. It's refused if the stretch no longer stands together and in order.
- While a routine's release has a withdrawn figure, its own page in the builder gives its status as "Needs repair", and counts what to fix before it can be "released again". The list of routines has its "Needs repair" badge beside the title instead.
- The limit of 100 figures goes by the finished routine. Repairs leaves out a repair only if the routine would pass 100 with the picks that it doesn't clear, even if its other repairs shortened it as much as they can. In the builder each link or repair is saved at once, so it has to fit by itself.
- The warning before a withdrawal names only the routines that use the figure, and not those that need it for a repair.
- That warning has three groups: routines that can be repaired by replacing each withdrawn figure alone, those that need a wider repair, and those that can't be repaired. It allows for figures that they've already lost, overlaps and the limit of 100, but not for cues.
- A search of the syllabus or the Builder's list finds the rows that show each of its words, in any order, even as part of a longer word. That includes badges, statuses, feet and holds, but not the time of the last edit.
- Long names, titles and cues wrap on every screen, so none scrolls sideways on a phone. Only your own name in the top bar is cut short.
- Cancel or Escape closes a form and drops what was typed. A click beside it does nothing.
- The dances are the ten International ones, and the levels are Bronze, Silver and Gold. A figure takes 1 to 64 beats.
- The sample can only be loaded while the syllabus is empty.
