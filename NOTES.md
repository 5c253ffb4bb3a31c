# Notes

## Open questions
None.

## Rules that always hold
Who may do what:
- A visitor sees nothing until they sign in. Nobody gets an account without an invitation, apart from a head teacher named in the server's settings.
- An invitation never works once the person it belongs to has been disabled or could no longer send it.
- Every student sees the syllabus and all the released routines, and changes neither.
- A teacher also builds, releases, repairs, takes back and deletes their own routines, and invites, disables or enables any student.
- A head teacher also keeps the syllabus, gives out roles, and can work on any teacher's routine, which stays that teacher's.
- Only a routine's teacher and a head teacher see its draft or its previous release, or go back to that.
- Nobody sees or changes someone else's practice list, except that a routine leaves every list while it isn't released.

Releases:
- Each figure in a released routine starts on the foot and in the hold that the last one leaves. There's at least one, all are from its dance, and none is above its level.
- Nobody can release a routine that uses a withdrawn figure, even one withdrawn while they were editing.
- Nobody releases a draft that has changed since they saw it, and students see no edit until it's released.
- A routine is "Changed since release" only if its draft is a different version from its release, and only a different version ever replaces the previous release.
- Going back gives students just the version that the teacher was shown, or changes nothing. It never changes the draft.

The syllabus:
- A figure is never deleted, and never moves to another dance. Its level, beats, feet and holds don't change while a released routine uses it.
- When a figure is withdrawn, every routine that uses it is flagged.

Repairs:
- A repair replaces a stretch, which is one to three figures in a row, at least one of them withdrawn. It puts in one or two figures that are still taught.
- A repair keeps its stretch's beats and level, and the repaired release joins up throughout. The level of several figures is the hardest one's.
- A repair changes no figure or cue outside its stretch. It never loses a cue unless the teacher chose to drop that very cue, and never shows students one that hasn't been released.
- The warning before a withdrawal calls a routine repairable just when some set of offered repairs would finish the job.

Counting along:
- Nothing clicks unless the page offers Stop, and Stop brings silence.

## Other rules
People:
- A request to join is refused, and mails nothing. The sign-in screen says to ask a teacher for an invitation.
- An unaccepted invitation belongs to whoever last sent it or changed its role. Asking for the role that it already has doesn't count, and nor does a new link from "Forgot your password?".
- Disabling someone cancels their unaccepted invitations, and demoting them cancels those that their new role couldn't send. That includes expired and disabled ones, and none ever comes back. Whoever does it is told how many, if any.

Figures:
- The dances are the ten International ones, and the levels are Bronze, Silver and Gold. A figure takes 1 to 64 beats.
- A figure's ending foot is the one that it leaves free, so the next figure starts on that same foot. All feet are the leader's.
- Two figures of one dance can't share a name, even if one is withdrawn. A withdrawn figure can be reinstated.
- The warning before a withdrawal sorts the released routines that use the figure into those that can be repaired by replacing each withdrawn figure alone, those that need a wider repair, and those that can't be repaired. It allows for figures that they've already lost, overlaps and the limit of 100, but not for cues.

The builder:
- A routine has up to 100 figures, and its dance is chosen once, when it's started. Its draft may have broken joins.
- Any teacher can copy a released routine into a draft of their own.
- In "Find a figure", an offered figure whose whole name is typed is highlighted where it stands in its group, even if it doesn't join up. Capitals and spaces at either end make no difference, but accents do. Otherwise the first is highlighted.
- Undo puts a removed figure back with its cue, after the nearest figure that came before it and is still there, apart from the known fault in README.md. It's refused if the routine has filled up meanwhile.
- While a routine's release has a withdrawn figure, its own page gives its status as "Needs repair", and counts what to fix before it can be "released again". The Builder's list has that badge beside the title if either the release or the draft has one.

Versions and going back:
- Two versions are the same if their title, level, note, figures and cues are, even if a figure was removed and added anew. Spaces of any kind at either end of a text make no difference, though it's saved as it was typed. A draft that's the same version as its release is Released, and offers neither "Release changes" nor "Discard changes".
- When a release, a repair or going back gives students a different version, the one that it replaces becomes the routine's only previous release, with the date that it was last released. Taking the routine back forgets that, and a copy starts with none. Its figures can still be corrected, and withdrawing one flags nothing.
- Going back asks first, with that version's title, level, figures, beats and release date. Students then get it dated now, and keep their stars.
- Going back is refused, with the reason, if that version couldn't be released now, so a repair can only be undone once its withdrawn figures are reinstated. It's also refused if, since the teacher was asked, the routine has been taken back or released again, even as the same version, or one of that version's figures has been changed. An edit to the draft doesn't stop it.

Which repairs are offered:
- Each withdrawn figure lists the repairs of every stretch that it's in. None starts with its stretch's first figure, or ends with its last.
- The wider ones wait behind "Change a neighbor too", unless nothing else is offered, and each names the figures that it takes out. Past 4 repairs of the figure alone, or 20 wider ones, the rest wait behind "Show all".
- A repair that changes the routine's starting or ending foot or hold is marked "Starts differently" or "Ends differently", or both.
- Repairs are offered in this order: shorter stretches, unmarked ones, those where no new figure stands next to the same figure, singles before pairs, earlier stretches, and then the syllabus's order. A routine's first and last figures don't count as next to each other.
- The limit of 100 figures goes by the finished routine. Repairs leaves out a repair only if the routine would pass 100 with the picks that it doesn't clear, even if its other repairs shortened it as much as they can. In the builder each link or repair is saved at once, so it has to fit by itself.

Making a repair:
- Students see a flagged routine, with the withdrawn figure marked, until it's repaired or taken back.
- All of a release's withdrawn figures are repaired in one go, by picks that don't overlap. A pick settles every withdrawn figure in its stretch, and clears any earlier pick that it overlaps.
- The draft gets a repair only if that stretch still stands there, together and in order, and the repair fits, cues included. A figure that was removed and added anew doesn't count as still standing, though one brought back by Undo does. The builder's "Replace it with" offers the same repairs for the draft alone, and is refused if the stretch no longer stands.
- In a release or a draft, a cue follows its figure if that's among the new ones (the first, if both are), and otherwise goes to the one that's being danced on the beat where its old one began. Cues that land together are joined in their old order, with "; " between, even if they're the same. If that passes 120 characters, the repair is refused. A cue that's only spaces counts as none.
- A cue can only be dropped under Repairs, where each released cue of a withdrawn figure or a picked stretch has its own box, "Keep this cue". That's ticked at first, and again if a different cue is released there. An unticked cue is dropped if its figure is replaced, and from the draft too if the draft's is exactly the same, spaces and all.

The page:
- A count ends as soon as its routine leaves the screen, even by signing out or by the session ending, or a new release takes its place there. It never starts again by itself. A tab that's behind another only learns of a release once it's shown.
- A search of the syllabus or the Builder's list finds the rows that show each of its words, in any order, even as part of a longer word. That includes badges, statuses, feet and holds, but not the time of the last edit.
- Long names, titles and cues wrap on every screen, so none scrolls sideways on a phone. Only your own name in the top bar is cut short.
- Cancel or Escape closes a form and drops what was typed, apart from the known fault in README.md. A click beside it does nothing.
- The sample can only be loaded while the syllabus is empty.
