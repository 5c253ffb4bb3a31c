# Notes

## Open questions
None.

## Rules that always hold
Who may do what:
- A visitor sees nothing until they sign in.
- Nobody gets an account without an invitation, apart from a head teacher named in the server's settings.
- An invitation never works once the person it belongs to has been disabled or could no longer send it.
- A student sees the syllabus and the released routines, and changes neither.
- A teacher also builds, releases, repairs, takes back and deletes their own routines, and invites, disables or enables students.
- A head teacher also keeps the syllabus, gives out roles, and can work on any teacher's routine, which stays that teacher's.
- Nobody sees a draft but its teacher and a head teacher.
- Nobody sees or changes someone else's practice list, except that a routine leaves every list while it isn't released.

Routines:
- Each figure in a released routine starts on the foot and in the hold that the last one leaves.
- A released routine has at least one figure. All are from its dance, and none is above its level.
- Nobody can release a routine that uses a withdrawn figure, even one withdrawn while they were editing.
- Nobody releases a draft that has changed since they saw it.
- Students see none of a teacher's edits until those are released.

The syllabus:
- A figure is never deleted, and never moves to another dance.
- A figure's level, beats, feet and holds don't change while a released routine uses it.
- When a figure is withdrawn, every routine that uses it is flagged.
- A suggested repair is one or two figures that are still taught. It joins up on both sides, and keeps the same beats and level. A pair's level is its harder figure's.
- A repair never loses a cue unless the teacher chose to drop that very cue.
- A repair never shows students a cue that hasn't been released.

## Other rules
- A request to join is refused, and mails no code. The sign-in screen says to ask a teacher for an invitation.
- An unaccepted invitation belongs to whoever last sent it or changed its role. Asking for the role that it already has doesn't count, and nor does a new link from "Forgot your password?".
- Disabling someone cancels all of their invitations, and demoting them cancels those that their new role couldn't send. That includes expired and disabled ones. Whoever does it is told how many, if any.
- Enabling or promoting someone again brings no invitation back. People who have already accepted stay.
- A teacher may enable a student whom a head teacher disabled.
- A figure's ending foot is the one that it leaves free, so the next figure starts on that same foot. All feet are the leader's.
- A release goes to all students.
- A release goes by the syllabus as it is at that moment, even if a figure's beats were just corrected.
- Students still see a flagged routine, with the withdrawn figure marked, until its teacher repairs it or takes it back.
- A draft may have broken joins. Only releasing it needs them mended.
- Two figures of one dance can't share a name, even if one is withdrawn. A withdrawn figure can be reinstated.
- A routine has up to 100 figures, and its dance is chosen once, when it's started.
- A repair of a routine's first figure may start differently, and one of its last may end differently. Those that don't are offered first, and single figures before pairs.
- Undo puts a removed figure back with its cue, after the nearest figure that came before it and is still there. It's refused if the routine has filled up meanwhile.
- Any teacher can copy a released routine into a draft of their own.
- All of a released routine's withdrawn figures are repaired in one go. That releases none of the draft's other edits. The draft gets the same repair if it fits there too.
- Where a withdrawn figure has a released cue, Repairs shows it with a box, "Keep this cue". Each place has its own, which is ticked at first, and again if a different cue is released there.
- A kept cue moves to the first new figure, and the second of a pair has none. An unticked cue is dropped.
- Where the draft gets the repair too, its own cue moves in the same way. That's dropped only if the box was unticked and it's the same as the released cue. A draft whose cue was cleared still has none.
- In the builder, "Replace it with" always moves the cue.
- Withdrawn figures that stand side by side are each replaced separately, so each replacement has to join up with its withdrawn neighbor.
- No link or repair is offered if it would take the routine past 100 figures, counting the repairs that are already picked.
- The warning before a withdrawal names only the routines that use the figure, and not those that need it for a repair.
- Before a withdrawal, a head teacher is told that a routine can't be repaired if nothing fits in place of that figure or of one that it has already lost, or if there's no room for the repairs.
- Long names, titles and cues wrap on every screen, so none scrolls sideways on a phone. Only your own name in the top bar is cut short.
- Cancel or Escape closes a form and drops what was typed. A click beside it does nothing.
- The dances are the ten International ones, and the levels are Bronze, Silver and Gold. A figure takes 1 to 64 beats.
- The sample can only be loaded while the syllabus is empty.
