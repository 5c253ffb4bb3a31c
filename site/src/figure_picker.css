.picker { position: sticky; top: 4.5rem; --gap: .5rem }
.picker h2, .picker p { margin: 0 }
.picker :global([role=listbox]) { max-height: max(16rem, 100dvh - 24rem); margin-inline: -.5rem; overflow-y: auto }

.group { padding: .7rem .5rem .2rem; font-size: .75rem; font-weight: 600; color: var(--muted-foreground) }
.group.joins { color: var(--success) }

.choice { display: grid; grid-template-columns: minmax(0, 1fr) auto; gap: 0 .5rem; align-items: start; width: 100%; padding-block: .2rem }
.choice-name { white-space: normal }
.choice small { grid-column: 1 / -1; color: var(--muted-foreground) }
.choice.joins .choice-name { font-weight: 600 }
.choice.clashes .choice-name { color: var(--muted-foreground) }
