# Reviews

## 2027-01-08, after "Go back to the previous release" (4f4260c)

I read the server, the shared logic and the page, and tried the built server, directly and in Chromium:
- Going back as a visitor, a student and another teacher, sent twice, eight at once (100 times), after a kill and restart, and with 100 figures on a phone. Being demoted or disabled while the question is open.
- Take back and Delete after someone else's release, edits while the server is down, double clicks, and two repairs at once with repeated, unticked and unreleased cues.
- A teacher meddling with a head teacher's invitation, two head teachers disabling each other, a changed ADMIN_EMAIL, odd names, huge entry ids, printing, and large schools.

No proved rule broke, and nobody saw or changed what wasn't theirs. I found four small bugs.

### Bugs
Each starts afresh from the sample, in the builder for First Steps Waltz. To lengthen it is to add a Natural Turn at its end, and release that.

1. **A cue that's only a space wipes out the previous release.** Lengthen it. Save one space as figure 1's cue, and press "Release changes". Ask to go back.
   - Right: it offers the 6 figures. Students see no difference, NOTES.md says that a cue that's only spaces counts as none, and the ticket says that releasing the same version again doesn't count.
   - Seen: it offers the same 7 figures that students already have. The version with 6 is gone for good.
2. **The status is "Changed since release" for a draft that's just what students see.** Lengthen it. Remove figures 6 and 7, and add Chassé from Promenade, as a teacher would who began to rebuild the old routine. Then go back.
   - Right: "Released". The status goes by the new release, and NOTES.md says that two versions are the same "even if a figure was removed and added anew".
   - Seen: "Changed since release", with "Release changes" on offer, though the title, level, note, figures and cues all match. The list of routines says the same after just removing the last figure and adding it again.
3. **Undo can put a figure back in the wrong place after a move.** Remove 3, Reverse Turn. Move Double Reverse Spin up one place. Remove Right Closed Change. Press Undo on "Removed Reverse Turn."
   - Right: Natural Turn, Reverse Turn, Double Reverse Spin. NOTES.md puts it "after the nearest figure that came before it and is still there", and only Natural Turn is.
   - Seen: Natural Turn, Double Reverse Spin, Reverse Turn. It follows a figure that never came before it.
4. **Escape doesn't close the form for a cue.** Press "Write a cue", type something, and press Escape.
   - Right: the form closes. NOTES.md says "Cancel or Escape closes a form and drops what was typed", and Details does that.
   - Seen: it stays open, with the typing.

### For the owner to decide
NOTES.md allows the first three, but each could hurt a teacher.
1. **Should the question warn when going back can't be undone?** Add a Natural Spin Turn and release it, withdraw that figure, and go back. Going back a second time is refused until the figure is reinstated, though the ticket says that it undoes the first. The question gives no hint of that.
2. **Should a repair push out a usable previous release?** Add a Reverse Corté and release it, withdraw that figure, and repair it. The earlier, sound version is forgotten, and the one that's kept has the withdrawn figure. So after every repair the menu offers a way back that's refused, unless the figure is reinstated.
3. **Should a figure keep its beats while it's in a previous release?** I released 36 beats with a new figure, went back, and corrected that figure from 6 beats to 9. Going back again gave students 39 beats, which they'd never had. The question shows the new total with the old release date, and doesn't say that anything changed.
4. **Does the page have to cope with the school in test/large_school.py?** That test only times the server. With its 200 figures, and 20 routines of 100 withdrawn figures each, Repairs took 72 seconds and 3.9 GB to open, and removing a figure in the builder took 4 seconds. I don't count it as a bug, since no real school looks like that. With 60 figures, and 30 routines that had each lost three, Repairs took 1.5 seconds.
5. **Should names that look the same count as one?** "Natural  Turn", with two spaces, is accepted beside "Natural Turn".

## 2027-01-08, a second look at the same code (b58c5ab)

I looked where the review above didn't, on the built server, directly and in Chromium:
- Counting along, searches, the picker, dragging, two people in one form, slow and dead lines, nine tabs, and a session that ends with a form open.
- Invitations with odd addresses, a mail relay that's down across a restart, and 30 students accepting at once.
- Data from two earlier builds, data files that are cut short, damaged or reached through a link, and two servers on one folder.
- Repairs in 12 random syllabuses. Its 212 offers matched a search by brute force, and the 10 routines that I repaired kept their beats, joins and cues.

No proved rule broke. I found two bugs, and neither loses data. I didn't try `stet release` or backups.

### Bugs
Each starts afresh from the sample.

1. **The metronome goes on after its screen has gone, and Stop can't stop it.** As a student, open Silver Medal Waltz and press "Count me in". Click Wing in the list of figures, and then the browser's Back. Press "Count me in" again, and then Stop.
   - Right: the clicking ends when the student leaves the routine, only one count ever plays, and Stop brings silence.
   - Seen: it clicks on through other screens. Back on the routine, the button says "Count me in" while it's still clicking, and pressing that plays two counts at once: 14 clicks in 5 seconds, in place of 7. Stop and "Click on each beat" leave the first one playing, to the end of the routine, which took 34 seconds.
   - It also happens to a student who stays put. If the teacher releases the routine again, the screen starts over but the old count keeps clicking. It keeps clicking if they take it back, too.
2. **The tables' search misses words that their rows show.** Under Syllabus, search the Waltz for "Left foot".
   - Right: the 15 figures that show "Left foot". Searching for "left" finds them, and a hold such as "Promenade" is found too.
   - Seen: none. Nor does "Withdrawn" find a withdrawn figure. In the Builder's list, "Changed since release" and "Needs repair" find nothing while rows say just that, though "Released" works.

### For the owner to decide
NOTES.md or README.md allows the first three, but each could do harm.
1. **Should disabling someone mention the invitations that have no known sender?** On a build from before senders were recorded (4f1f3ec), a head teacher invited another address as a head teacher. I upgraded and disabled the sender, which cancelled nothing. The link still worked, and gave a head teacher's account. Only README.md warns of this.
2. **Should the warning before a withdrawal name routines that need the figure for a repair?** Withdraw Whisk, and Repairs offers Back Whisk for Silver Medal Waltz. Withdrawing Back Whisk then warns of nothing, and leaves that routine with no repair at all.
3. **Should a teacher be able to let back in a student whom a head teacher disabled?** One did, and the student signed in with their old password. People doesn't show who disabled someone.
4. **Should "Withdraw it" wait for the warning?** With replies delayed by 2 seconds, the question for Reverse Turn at first looked just as it does for a figure that no routine uses. I confirmed it then, and was never shown the routines that it flagged.
5. **Should a figure's exact name come first in the picker?** Typing "Whisk" and pressing Enter adds Back Whisk, which is listed first. It has the same feet, holds and beats, so no check catches the slip.
