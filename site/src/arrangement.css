/* The handle stays beside the figure's name, however tall the row is. */
.arrangement > :global(li) > :global(button) { align-self: start; margin-top: .65rem }

.line { display: grid; flex: 1; gap: .5rem; min-width: 0; padding-block: .3rem }
.line p { max-width: none; margin: 0 }
.figure { display: flex; flex-wrap: wrap; gap: .25rem .6rem; align-items: center }
.ordinal { width: 1.5rem }
.words { display: grid; flex: 1 1 12rem; gap: .15rem; min-width: 0 }
.words .row { gap: 0 .4rem }
.words small { color: var(--muted-foreground) }
.join, .buttons { display: flex }
.buttons { margin-inline-start: auto }

.cursor {
  padding: .4rem;
  border: 1.5px dashed var(--primary-text);
  border-radius: var(--radius);
  color: var(--primary-text);
  text-align: center;
}
