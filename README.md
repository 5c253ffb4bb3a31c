# Ballroom Routines

A dance school's syllabus and routine builder, written in Stet.

- **The head teacher** keeps the list of figures. Before withdrawing one, they see which released routines use it, and whether each can be repaired figure by figure, needs a wider repair or can't be repaired.
- **Teachers** arrange figures in a builder that offers what can follow, explains each broken join and suggests a link. When a figure is withdrawn, their routines are flagged, with replacements of one or two figures to choose from. A repair replaces that figure alone, or a stretch of up to three. Their cues move to the new figures, unless the teacher unticks them. A teacher who regrets a release can go back to the previous one, from the builder's More menu.
- **Students** see the released routines in beats and bars. They can star them, print them, and have them counted out at their own tempo.

NOTES.md has the rules.

## Starting it

    ADMIN_EMAIL=you@example.com ADMIN_PASSWORD=choose-a-password stet run --watch

Open http://127.0.0.1:8081 and sign in with those, as the head teacher. Add figures under Syllabus, or load the sample there, and invite teachers and students under People. Nobody can join without an invitation. `stet run` prints the mail that it would send, and needs Node 22.15 or later.

Disabling someone cancels the invitations that they sent, and demoting them cancels those that their new role couldn't send. **Invitations that were saved before the app recorded senders have no known sender, so they stay,** whoever is disabled. Look through those under People, and cancel any that you don't trust. Sending one again, or changing its role, makes it yours.

To check a change, run `stet prove --thorough` and `stet test --thorough --scripts`, which take about a quarter of an hour on eight cores and need Chromium, and Python 3.9 or later. Run `stet accept` if a saved type has changed.

## Known faults

- Undo can put a figure back in the wrong place after a move and a second removal.
- Escape doesn't close the form for a cue.
- On a slow line, "Withdraw it" can be pressed before the warning has loaded.

## What's proved

A stretch is what a repair takes out: one to three figures in a row, at least one of them withdrawn.

| Rule | Where the proof stops | Files |
|-|-|-|
| Each figure in a released routine starts on the foot and in the hold that the last one leaves. All are from its dance, and none is above its level. No request can break that, or change the level, beats, feet or holds of a figure that students have in a routine | | src/rules.stet |
| Nobody releases a routine that uses a figure that's withdrawn at that moment | | src/rules.stet |
| Only a head teacher changes the syllabus, and only they or a routine's own teacher change that routine. A routine keeps its teacher. A figure is never deleted or moved to another dance | Giving people their roles is only tested | src/rules.stet |
| Adding, correcting or reinstating a figure saves just that, so a correction never brings a withdrawn figure back. A head teacher whose screen is up to date can withdraw any figure that's still taught | That a valid addition, correction or reinstatement is accepted is only tested | src/syllabus.stet |
| Releasing gives students just the draft that the teacher saw. It's accepted whenever they may work on the routine, their screen is up to date, and the draft has a figure and meets the first two rules | | src/releases.stet |
| When a release is replaced by a version with a different title, level, note, figure or cue, it becomes the routine's previous release, with its date. Taking the routine back or deleting it forgets that, and nothing else changes it. So it never has an edit that wasn't released, and releasing the same version again never changes it | Texts are compared after Stet's `unicode.trim`. That this takes off just the spaces at either end is only tested, and so is that a copy starts with no previous release | src/rules.stet, share/plans.stet |
| In the teachers' list, a routine is "Changed since release" just when its draft is a different version from its release, and Released just when it's the same | The status and the buttons on its own page are only tested | share/plans.stet, src/drafts.stet |
| Going back gives students just the version that the teacher was asked about, dated now, and the one that it replaces becomes the previous release, unless they're the same version. It changes no draft, star, figure or other routine, and a refusal changes nothing | They can be the same in data that was saved while spaces counted as a difference. The menu, the question and the reasons for a refusal are only tested | src/releases.stet |
| Going back is accepted just when the teacher may work on the routine, that version meets the first two rules, and nothing has changed since they were asked: not that version, its figures or the current release's date | So it can't always be undone. A version with a withdrawn figure is refused, and every repair leaves one as the previous release | src/releases.stet |
| Only releasing, going back, repairing, taking back, deleting and loading the sample change what's released. An edit changes nothing but its own draft | New code could still do so by calling one of those six | src/main.stet, src/drafts.stet |
| No request that reads data gives away a draft or a previous release to anyone but its teacher and a head teacher, or someone's stars to anyone else | It leaves out the list of people, the replies to requests that save something, timing, and whether a draft exists | src/privacy.stet |
| Withdrawing a figure flags every routine that uses it, and no other, in the students' list, the teachers' list and the list of repairs | The count of flags, and the warnings on a routine's own page and in the builder, are only tested | src/syllabus.stet, and `list` in routines, drafts and repairs |
| The warning before a withdrawal calls a routine repairable just when some set of repairs, with no overlap, settles every withdrawn figure within 100 figures. It says that no neighbor has to change just when replacing each withdrawn figure alone is enough | Finding and listing those routines, and treating the figure as withdrawn, are only tested | src/outlook.stet |
| The repairs that are found for a withdrawn figure are exactly those of the stretches that it's in: the figures and pairs that are still taught, join up, have the stretch's dance, beats and level, and neither start with its first figure nor end with its last | Their order, their marks, and leaving out those that there's no room for are only tested | share/suggestions.stet, share/stretches.stet |
| Repairing a release saves it with the chosen figures in place of the picked stretches. It has the same beats, title, level and note, and every other figure and cue is still in order. The draft keeps its own beats, title, level and note, and every figure and cue outside those stretches | That the draft gets the repair too, and stays in order, is only tested | src/repairs.stet, src/mending.stet |
| In a repaired release, each new figure has just the kept cues that land on it, by figure or by beat, joined in their old order. So it has no cue that wasn't released | The "Keep this cue" boxes are only tested | src/repairs.stet, src/mending.stet, share/cues.stet |
| A repair loses none of the draft's cues. Each is still there, alone or joined, at least as many times as before. The only exceptions are a cue that's just spaces, and one that was unticked and hasn't been edited since its release | Where the draft's cues go, and that an unticked one leaves the draft too, are only tested | src/repairs.stet, src/mending.stet, share/cue_counts.stet |
| The server accepts a teacher's picks, in any order, just when they may work on the routine, their screen is up to date, and the picks are repairs that don't overlap, settle every withdrawn figure, leave at most 100 figures and join no cues past 120 characters | That a pick clears those that it overlaps is only tested | src/mending_proofs.stet, src/repairs.stet |
| Each broken join and withdrawn figure in a draft is reported at its own place. The links that are found for a join are exactly the figures and pairs that mend it, are still taught, and suit the routine's dance and level, with the shortest first | The messages, and leaving out links that there's no room for, are only tested | share/checks.stet, share/suggestions.stet |
| Adding, replacing, moving, removing or restoring a figure saves just that change, and leaves the draft's other figures and cues in order. A stretch is only replaced while it stands together and in order, and all of its cues move to the new figures. Editing a cue, or the title, level and note, changes nothing else in the draft | That the server accepts a valid edit, that Undo asks for the right place, and that the builder sends each cue to the right new figure are only tested | share/plans.stet, src/drafts.stet |
| The ranges of beats that are worked out for a routine's figures skip none and repeat none | Bars are only tested | share/counts.stet |
| Every request to join is refused, before it can mail a code or add anyone | New code could still add people by one of Stet's sign-up functions that src/main.stet doesn't rule out | src/account.stet, src/main.stet |
| Disabling someone leaves no invitation on record as theirs, and changing their role leaves none that the new role couldn't send. Nobody is disabled in any other way | That a cancelled invitation's link stops working is checked at run time. That no other invitation is cancelled, and that the count is right, are only partly proved, and otherwise tested | src/people.stet, src/invitations.stet, src/main.stet |

Drafts and previous releases only name their figures, and go by the syllabus as it is now. So if a figure is corrected while no current release uses it, releasing can give students other beats than the teacher saw, and going back can give them other beats than they had before. A previous release is never flagged.

The proofs take Stet's store and sign-in on trust, and say nothing of a call that panics or runs out of time. None covers the page, so that it passes the right values to share/, shows the answers and sends what was picked is only tested.

## What's checked at run time

The server refuses to save a change that would give a release over 100 figures or two entries with one id, or in which a student sets someone else's name. It refuses one that sends an invitation or changes its role without recording who did, or that drops that record while the person is still invited. It refuses a link whose recorded sender has been disabled or could no longer send it. It also checks the proved rules of src/rules.stet at every change.

## What's only tested

Besides what the table names: when a count clicks, which figure the picker highlights, the tables' search, unique names for figures, keeping visitors out, and the rest of accounts, including those that an earlier version saved. So are two people acting at once, lost replies and a restart. src/model.tests compares a routine's life with a plain model, src/repair_model.tests does so for repairs, their order and the room for them, and src/people_model.tests for invitations. src/phone.tests measures each signed-in screen with every text at its longest. test/large_school.py times the built server with 200 figures in one dance and routines of the greatest length.

src/access.tests searches for a request that breaks a rule or panics, and for a reply that gives away a draft, a previous release, a star or an email address, including a mutation's. Its two request searches each print "not tested" for some writes that the other reaches. Neither gets sample/load or reset/set_password to save, and the test of stars only sees sample/load refused, so scenes test those two. account/join never saves, by design. src/counting.tests hears each of the metronome's clicks, but nothing checks how they sound.

## The code

share/ has the plain logic of figures, joins, repairs, cues and counts, which both sides use. src/ is the server, and is best read from state.stet, rules.stet and access.stet. site/src/ is the page.

The page uses Stet's look, data tables, sortable list, combobox, tabs, menus, dialogs, toasts and tooltips. It leaves out these:
- extra/undo restores a whole earlier value, which would wipe out what someone else has saved since. Removing a figure has a toast with Undo instead.
- extra/data_table isn't used for a routine's count sheet, whose order must never be sorted or paged. People is still the starter's plain list.
- extra/panes fills its parent, while the builder scrolls as a page and stacks on a phone.

## Putting it online
Stet's pages are experimental, and `stet doc KNOWN.pages` lists their known bugs.

For a hosting service, run `stet release --verify --target x86_64-linux-gnu` and then `stet deploy docker`, which adds a Dockerfile and out/backup. Ship everything in out/, and give it these settings. `stet doc DEPLOY BACKUPS` has the rest.
- HOST=0.0.0.0 serves other machines, and PORT is 8080 by default. HOSTS lists the names that people call it by, separated by commas, such as notes.example.com or a router's nas.lan or nas.fritz.box. The server refuses any other, apart from an address or a local name such as localhost.
- STET_BEHIND_PROXY=https says that a proxy in front of it handles TLS. With no proxy, as on a local network, set it to `none`. Passwords and cookies then travel unencrypted.
- DATA is the folder that it saves in, which has to be on a disk that lasts. After the first start, set DATA_THERE=1, so that it won't start empty if that disk is missing. Back it up with `out/backup --from FOLDER --to NEW_FOLDER`, and never with cp.
- ADMIN_EMAIL and ADMIN_PASSWORD add a head teacher. Use an address that's yours, since its mail can reset the password. If no head teacher can sign in, a new address adds another.
- SMTP is the mail relay's HOST:PORT, and SMTP_LOGIN is user:password@HOST if it needs a login. MAIL_FROM is the sender's address, and SITE_URL is where a mail's links lead. Without them, nobody can be invited.
