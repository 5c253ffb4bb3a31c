.sheet { padding: 0; list-style: none; overflow: hidden }

li {
  display: grid;
  grid-template-columns: 1.6rem minmax(0, 1fr) minmax(0, 1.1fr) 6.5rem;
  gap: .5rem .9rem;
  align-items: center;
  margin: 0;
  padding: .7rem 1.1rem;
  break-inside: avoid;
}

li + li { border-top: 1px solid var(--border) }
li[aria-current] { box-shadow: inset 4px 0 var(--primary); background: var(--muted) }
small { color: var(--muted-foreground) }
.description, .count, .place { display: grid; gap: .1rem }
.figure-name { font-size: 1.05rem; font-weight: 600; color: inherit }
.figure-name:not(.withdrawn, :hover) { text-decoration: none }
.place { text-align: end; font-variant-numeric: tabular-nums }

.beats { display: flex; flex-wrap: wrap; gap: 3px }
.beats span { width: 1.6rem; border-radius: 50%; background: var(--secondary); line-height: 1.6rem; text-align: center }
.beats .downbeat { background: var(--selected); color: var(--primary-text); font-weight: 700 }
.beats .downbeat:not(:first-child) { margin-inline-start: .45rem }
.beats span.lit { background: var(--primary); color: var(--primary-foreground) }

@media (max-width: 40rem) {
  li { grid-template-columns: 1.3rem minmax(0, 1fr) auto }
  .count { grid-area: 2 / 2 / auto / -1 }
}
