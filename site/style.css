@import "stet/look";

/* Velvet and gilt, as in a ballroom. The build works out the other colors from this one. */
@palette { color: #7d2a5c; gray: warm }

:root {
  --font-heading: "Iowan Old Style", "Palatino Linotype", Palatino, Georgia, serif;
  --velvet: #35122a;
  --gilt: #e2bd6b;
}

/* Anything that people type may be one long word. */
body { overflow-wrap: anywhere }
.list small { white-space: normal }

h1 { font-size: 1.9rem }

.note { max-width: 46rem; white-space: pre-line }
.alert { max-width: none }
.ordinal { font: 1.25rem var(--font-heading); color: var(--muted-foreground); text-align: center; white-space: nowrap }
.withdrawn { text-decoration: line-through }
.form-dialog { width: 34rem }
.fields { display: grid; grid-auto-flow: column; grid-auto-columns: minmax(0, 1fr); gap: .75rem; align-items: start }

.facts { display: flex; flex-wrap: wrap; gap: 1rem 3rem }
.facts dt { font-size: .8rem; color: var(--muted-foreground) }
.facts dd { margin: 0; font-size: 1.15rem }

@media print {
  .screen-only.screen-only { display: none }
}

.with-sidebar { display: grid; grid-template-columns: minmax(0, 1fr) 22rem; gap: 2rem; align-items: start }

@media print, (max-width: 56rem) {
  .with-sidebar { grid-template-columns: minmax(0, 1fr) }
}

.sign-in { width: 100%; max-width: 24rem; margin-inline: auto }
.signed-out { visibility: hidden }
.sign-in-again { width: 26rem; border: 0; background: none; box-shadow: none }
.sign-in-again[open] { display: grid; gap: 1rem }
.sign-in-again > .row { order: -1 }
.sign-in-again::backdrop { background: var(--background) }

/* A toast stays clear of a phone's links, which are along the bottom. */
@media (max-width: 48rem) {
  .toasts { --toasts-inset: auto 1rem 4.5rem auto }
}
