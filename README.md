# Ballroom Routines

A dance school's syllabus and routine builder, written in Stet.

- **The head teacher** keeps the list of figures. Before withdrawing one, they see which released routines use it, and whether each can be repaired.
- **Teachers** arrange figures in a builder that offers what can follow, explains each broken join and suggests a link. When a figure is withdrawn, their routines are flagged, with replacements of one or two figures to choose from.
- **Students** see the released routines in beats and bars. They can star them, print them, and have them counted out at their own tempo.

NOTES.md has the rules, and the questions that the brief left open.

## Starting it

    ADMIN_EMAIL=you@example.com ADMIN_PASSWORD=choose-a-password stet run --watch

Open http://127.0.0.1:8081 and sign in with those, as the head teacher. Add figures under Syllabus, or load the sample there, and invite teachers under People. Students can join by themselves. `stet run` prints the mail that it would send, and needs Node 22.15 or later.

To check a change, run `stet prove --thorough` and `stet test --thorough --scripts`. Run `stet accept` if a saved type has changed.

## What's proved

| Rule | Where |
|-|-|
| Each figure in a released routine starts on the foot and in the hold that the last one leaves. All are from its dance, and none is above its level. No mutation can break that, including a change to the syllabus | src/rules.stet |
| Nobody releases a routine that uses a figure that's withdrawn at that moment | src/rules.stet |
| The check before a release passes every routine that has a figure and meets those two rules. That it's then saved is only tested | src/releases.stet |
| Only a head teacher changes the syllabus, and only they or a routine's own teacher change that routine | src/rules.stet |
| The repairs that are found in a syllabus are exactly its figures and pairs that are still taught, join up, and have the lost figure's beats and level. None changes the routine's length, or breaks a routine that joined up. Passing in the right syllabus, and saving the chosen repair, are only tested | share/suggestions.stet |
| A saved draft can only be opened for its teacher or a head teacher. That no reply gives its contents away is only tested | src/access.stet, src/main.stet |
| The ranges of beats that are worked out for a routine's figures skip none and repeat none. Bars are only tested | share/counts.stet |

The proofs take Stet's store and sign-in on trust.

## What's only tested

Everything that the page shows, which routines are flagged, the links for a broken join, edits to a draft, the privacy of practice lists, and accounts. So are screens that are out of date, two people acting at once, lost replies and a restart. Nothing checks how the metronome sounds.

## The code

share/ has the plain logic of figures, joins, repairs and counts, which both sides use. src/ is the server, and is best read from state.stet, rules.stet and access.stet. site/src/ is the page.

The page uses Stet's look, data tables, sortable list, combobox, tabs, menus, dialogs, toasts and tooltips. It leaves out these:
- extra/undo restores a whole earlier value, which would wipe out what someone else has saved since. Removing a figure has a toast with Undo instead.
- extra/data_table isn't used for a routine's count sheet, whose order must never be sorted or paged. People is still the starter's plain list.
- extra/panes fills its parent, while the builder scrolls as a page and stacks on a phone.

## Putting it online
Stet's pages are experimental, and `stet doc KNOWN.pages` lists their known bugs.

For a hosting service, run `stet release --verify --target x86_64-linux-gnu` and then `stet deploy docker`, which adds a Dockerfile and out/backup. Ship everything in out/, and give it these settings. `stet doc DEPLOY BACKUPS` has the rest.
- HOST=0.0.0.0 serves other machines, and PORT is 8080 by default. HOSTS lists the names that people call it by, separated by commas, such as notes.example.com or a router's nas.lan or nas.fritz.box. The server refuses any other, apart from an address or a local name such as localhost.
- STET_BEHIND_PROXY=https says that a proxy in front of it handles TLS. With no proxy, as on a local network, set it to `none`. Passwords and cookies then travel unencrypted.
- DATA is the folder that it saves in, which has to be on a disk that lasts. After the first start, set DATA_THERE=1, so that it won't start empty if that disk is missing. Back it up with `out/backup --from FOLDER --to NEW_FOLDER`, and never with cp.
- ADMIN_EMAIL and ADMIN_PASSWORD add a head teacher. Use an address that's yours, since its mail can reset the password. If no head teacher can sign in, a new address adds another.
- SMTP is the mail relay's HOST:PORT, and SMTP_LOGIN is user:password@HOST if it needs a login. MAIL_FROM is the sender's address, and SITE_URL is where a mail's links lead.
