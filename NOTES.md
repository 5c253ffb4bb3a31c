# Notes

## Open questions
- **What is "the same level" for a repair of two figures?** We take a pair's level to be that of its harder figure. So a Silver figure can give way to Silver and Bronze, but not to two Bronze figures, nor to anything Gold.
- **Is a figure's ending foot the one that it steps on last, or the one that it leaves free?** The one that it leaves free, so the next figure starts on that same foot. All feet are the leader's.
- **Should students still see a released routine once one of its figures is withdrawn?** They do, with that figure marked, until its teacher repairs it or takes it back. Hiding it would leave a class with nothing to practice.
- **Is a routine released to some students, or to all?** To all. Anyone who confirms an email address can join as a student. To have the school invite them instead, change share/joining.stet. As it is, a stranger can join and read every release, and each account can make 100,000 saves a day, which take about 55 MB of the server's memory.
- **Should withdrawn figures that stand side by side be repaired as one?** Each is replaced separately, and has to join up with its withdrawn neighbor. So if a Whisk and its Chassé both go, and nothing else leads into promenade, nothing is offered, even if two closed figures would fill the six beats. The teacher then uses the builder.
- **Should a repair keep the cue of the figure that it replaces?** It drops it with no warning, in the draft too, since it was written for another figure. The other choice is to move it to the first new figure.
- **Should a head teacher's invitations end when they're disabled or demoted?** They still work for their week, so someone who leaves could come back as a head teacher by one. Whoever disables them has to cancel those under People. Ending them all would end the honest ones too.
- **May a teacher enable a student whom a head teacher disabled?** They may, since nothing records who did it.
- **Should a release be refused if a figure's beats were corrected just before it?** It's accepted if it still joins up, so it can be longer or shorter than its teacher saw.
- **Should the warning before a withdrawal name routines that need the figure for a repair?** It names only those that use it, so it doesn't say when it takes away another routine's last repair.

## Rules that always hold
Who may do what:
- A visitor sees nothing until they sign in.
- A student sees the syllabus and the released routines, and changes neither.
- A teacher also builds, releases, repairs, takes back and deletes their own routines, and invites, disables or enables students.
- A head teacher also keeps the syllabus, gives out roles, and can work on any teacher's routine, which stays that teacher's.
- Nobody sees a draft but its teacher and a head teacher.
- Nobody sees or changes someone else's practice list, except that a routine leaves every list while it isn't released.

Routines:
- Each figure in a released routine starts on the foot and in the hold that the last one leaves.
- A released routine has at least one figure. All are from its dance, and none is above its level.
- Nobody can release a routine that uses a withdrawn figure, even one withdrawn while they were editing.
- Nobody releases a draft that has changed since they saw it.
- Students see none of a teacher's edits until those are released.

The syllabus:
- A figure is never deleted, and never moves to another dance.
- A figure's level, beats, feet and holds don't change while a released routine uses it.
- When a figure is withdrawn, every routine that uses it is flagged.
- A suggested repair is one or two figures that are still taught. It joins up on both sides, and keeps the same beats and level.

## Other rules
- A draft may have broken joins. Only releasing it needs them mended.
- Two figures of one dance can't share a name, even if one is withdrawn. A withdrawn figure can be reinstated.
- A routine has up to 100 figures, and its dance is chosen once, when it's started.
- A repair of a routine's first figure may start differently, and one of its last may end differently. Those that don't are offered first, and single figures before pairs.
- Undo puts a removed figure back with its cue, after the nearest figure that came before it and is still there. It's refused if the routine has filled up meanwhile.
- Any teacher can copy a released routine into a draft of their own.
- All of a released routine's withdrawn figures are repaired in one go. That releases none of the draft's other edits. The draft gets the same repair if it fits there too.
- No link or repair is offered if it would take the routine past 100 figures, counting the repairs that are already picked.
- Before a withdrawal, a head teacher is told that a routine can't be repaired if nothing fits in place of that figure or of one that it has already lost, or if there's no room for the repairs.
- Cancel or Escape closes a form and drops what was typed. A click beside it does nothing.
- The dances are the ten International ones, and the levels are Bronze, Silver and Gold. A figure takes 1 to 64 beats.
- The sample can only be loaded while the syllabus is empty.
