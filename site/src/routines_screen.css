.filters { display: flex; flex-wrap: wrap; gap: .5rem; max-width: 42rem }
.filters input { flex: 3 1 18rem; width: auto }
.filters select { flex: 1 1 8rem; width: auto }

.routines {
  display: grid;
  grid-template-columns: repeat(auto-fill, minmax(min(20rem, 100%), 1fr));
  gap: 1rem;
  padding: 0;
  list-style: none;
}

.card { position: relative; display: flex; flex-direction: column; gap: .7rem; margin: 0 }
.card:hover { border-color: var(--primary-text) }
.card > * { margin: 0 }
.dance { font-size: .75rem; font-weight: 600; letter-spacing: .08em; text-transform: uppercase; color: var(--primary-text) }

h3 { flex: 1; font: 600 1.35rem/1.2 var(--font-heading) }
h3 a { color: inherit; text-decoration: none }
h3 a::after { content: ""; position: absolute; inset: 0 }

.star { position: relative; z-index: 1; margin-block: -.4rem }
.star[aria-pressed=true] { background: none }
.star[aria-pressed=true] :global(svg) { fill: var(--gilt) }

.ribbon { display: flex; gap: 2px; height: .5rem }
.ribbon span { border-radius: 2px; background: var(--primary) }
.ribbon span:nth-child(even) { background: var(--gilt) }
.ribbon span.lost { background: none; outline: 1.5px dashed var(--destructive); outline-offset: -1.5px }
