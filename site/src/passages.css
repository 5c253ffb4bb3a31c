.passages { display: grid; gap: .35rem }
.passages > .link { justify-self: start }
.passage-label { display: flex; flex: 1; flex-wrap: wrap; gap: .15rem .6rem; align-items: center; min-width: 0 }
.passage-name { flex: 1; min-width: 0; font-weight: 500 }
.passage-beats { white-space: nowrap }

.passages :global(.passage) {
  display: flex;
  gap: .6rem;
  align-items: center;
  width: 100%;
  padding: .5rem .7rem;
  border: 1px solid var(--border);
  border-radius: var(--radius);
  background: var(--card);
  text-align: start;
  cursor: pointer;
}

.passages :global(.passage:is(:hover, :has(:checked))) { border-color: var(--primary-text); background: var(--selected) }
