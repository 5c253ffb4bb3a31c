# Ballroom Routines

This is a web app for a dance school, written in Stet. The head teacher keeps the syllabus, which is a list of short step patterns called figures. Teachers arrange figures into routines, while the app checks that each one can follow the last. They work on a private draft, and release it when it's ready. Students see the released routines in beats and bars, and can star them, print them and have them counted out.

When the head teacher withdraws a figure, the app flags every routine that uses it and offers repairs. A repair puts in one or two other figures, and may change a neighbor too. The teacher's cues, which are words of advice such as "into the corner", move to the new figures.

SPEC.md is the owner's brief, and NOTES.md has the rules in full.

## Try it

You need Stet, and Node 22.15 or later. Start the server from this folder:

    ADMIN_EMAIL=you@example.com ADMIN_PASSWORD=choose-a-password stet run --watch

1. When it prints "Open http://127.0.0.1:8081", open that address, and sign in with the email and password above. You're the head teacher.
2. Go to **Syllabus**, and press **Load the sample syllabus**.
3. Go to **Routines**, and open **First Steps Waltz**. It says "Waltz · 6 figures · 24 beats · 8 bars", and figure 3 is Reverse Turn, on beats 10–15.
4. Click **Reverse Turn**, and press **Withdraw**. You're told "A replacement will be offered in: First Steps Waltz, Silver Medal Waltz." Press **Withdraw it**, and a 2 appears beside Repairs.
5. Go to **Repairs**. First Steps Waltz shows "Right Closed Change → 3. Reverse Turn → Double Reverse Spin", with the replacements that fit there. Choose **Left Closed Change, then Reverse Corté**, and press its **Repair and release**. You're told "Repaired. Students can see the new version."
6. Go back to **Routines**, where only Silver Medal Waltz still says "Needs repair". First Steps Waltz now has 7 figures in the same 24 beats, with Left Closed Change on beats 10–12 and Reverse Corté on 13–15.

To arrange a routine of your own, go to **Builder**. Nobody can join without an invitation, so invite teachers and students under **People**. `stet run` prints each mail in place of sending it. Everything is saved in the folder data/, so stop the server and delete that to start again.

## Known faults

- Undo can put a figure back in the wrong place after a move and a second removal.
- Escape doesn't close the form for a cue.
- On a slow line, "Withdraw it" can be pressed before the warning has loaded.

## What's proved

The brief has three rules, and Stet proves each of them for every input.

1. **Each figure in a released routine starts on the foot and in the hold that the last one leaves.** No request can break that, or change the level, beats, feet or holds of a figure while students have it in a routine (src/rules.stet).
2. **A suggested repair keeps the same beats and level.** The search finds every repair that the rules allow, and nothing else (share/suggestions.stet). The server judges a repair again before it saves it, and changes no other figure or cue (src/repairs.stet).
3. **Nobody can release a routine that uses a withdrawn figure,** even one that was withdrawn while they were editing (src/rules.stet).

These are proved too:

- Only a head teacher changes the syllabus, and only they or a routine's own teacher change that routine. Every request to join is refused.
- No request that reads figures or routines gives away a draft or a previous release to anyone but its teacher and a head teacher, or someone's stars to anyone else.
- An edit to a draft saves just that change. Releasing gives students just the draft that the teacher saw, and going back gives them just the version that the teacher was asked about.
- A routine's previous release is the last different version that students saw, and the Builder's list is sent "Changed since release" just when the draft is a different version from the release.
- A release, a repair or going back is accepted whenever the teacher may make it, their screen is up to date and it meets the rules.
- Withdrawing a figure flags the routines that use it, and no others, in the server's lists. A routine is judged repairable just when some set of repairs would finish the job, leaving its cues aside.
- A repair loses no cue from the release or the draft, unless the cue is only spaces or the teacher chose to drop it. It shows students no cue that wasn't released.
- The builder's checks find each broken join and withdrawn figure, and its search finds just the links that would mend a join.

### Where the proofs stop

The proofs cover the server and the logic in share/, and none covers what the page shows or sends. They take Stet's store and sign-in on trust, and say nothing of a call that panics or runs out of time. The proofs of privacy leave out the replies to requests that save something, timing, and whether a draft exists.

Drafts and previous releases only name their figures, and go by the syllabus as it is now. So if a figure is corrected while no current release uses it, releasing can give students other beats than the teacher saw, and going back can give them other beats than they had before.

### What's checked at run time

The server refuses to save a release of over 100 figures, or one with two entries that share an id. It won't send an invitation without recording who sent it, or accept a link whose recorded sender could no longer send it, or let a student change someone else's name.

### What's only tested

- The whole page is only tested, including Undo, the picker, the searches, the phone layout and when a count clicks. Nothing checks how the clicks sound.
- For repairs, it's only tested what order they're offered in, which are left out for lack of room, whether the draft gets one too, and where the draft's cues then go. So is finding the routines to warn of before a withdrawal.
- Bars, the count of flags, unique names for figures, which spaces a version ignores and the wording of messages are only tested. So is that the server accepts a valid edit to a draft or a figure.
- Keeping visitors out, giving out roles and the rest of accounts are only tested, though part of cancelling invitations is proved.
- Two people acting at once, lost replies and a restart are only tested.

The tests also compare routines, repairs and invitations with plain models, search for a request that breaks a rule or gives away a secret, and time the built server on a large school. Those searches print "not tested" for some writes that they can't make up, which other tests cover.

## Working on it

share/ has the plain logic that both sides use. src/ is the server, and is best read from state.stet, rules.stet and access.stet. site/src/ is the page. AGENTS.md has the habits to keep.

To check a change, run `stet prove --thorough` and then `stet test --thorough --scripts`. They take about 20 minutes on eight cores, and need Chromium, and Python 3.9 or later. Run `stet accept` if a saved type has changed.

The page uses Stet's look, data tables, sortable list, combobox, tabs, menus, dialogs, toasts and tooltips. It leaves out these:
- extra/undo restores a whole earlier value, which would wipe out what someone else has saved since. Removing a figure has a toast with Undo instead.
- extra/data_table isn't used for a routine's count sheet, whose order must never be sorted or paged. People is still the starter's plain list.
- extra/panes fills its parent, while the builder scrolls as a page and stacks on a phone.

## Putting it online

Stet's web pages are experimental. To run the app on a Linux server:

1. Run `stet release --target x86_64-linux-gnu`, which proves and tests the app, and builds it in out/.
2. Copy all of out/ to the server, and put a proxy that handles TLS in front of it.
3. Have the server's service manager run `main` from that folder, with these settings in its environment.

| Setting | What to put there |
|-|-|
| HOST, PORT | It listens on 127.0.0.1 and 8080 unless you set these. Use HOST=0.0.0.0 if the proxy is on another machine. |
| HOSTS | List the names that people call it by, separated by commas, such as dance.example.com. It refuses any other, apart from an address or a local name. |
| STET_BEHIND_PROXY | Set it to `https`. With no proxy, as on a local network, set it to `none`, and passwords and cookies then travel unencrypted. |
| DATA, DATA_THERE | DATA is the folder that it saves in, on a disk that lasts. After the first start, set DATA_THERE=1, so that it won't start empty if that disk is missing. |
| ADMIN_EMAIL, ADMIN_PASSWORD | These add a head teacher. Use an address that's yours, since its mail can reset the password. If no head teacher can sign in, a new address adds another. |
| SMTP, SMTP_LOGIN | SMTP is the mail relay's HOST:PORT. If it needs a login, SMTP_LOGIN is user:password@HOST. |
| MAIL_FROM, SITE_URL | These are the sender's address and where a mail's links lead. Without them and SMTP, nobody can be invited. |

/healthz answers once it's up. To back it up, stop the server, copy the whole DATA folder to another machine, and start it again. Never copy the folder while the server is running. To restore a backup, start the server with DATA set to a copy of it.

**Invitations that were saved before the app recorded their senders stay,** whoever is disabled or demoted. If your data is that old, look through them under People, and cancel any that you don't trust. Sending one again, or changing its role, makes it yours.
