.remedy { --gap: .4rem; padding: .7rem; border-radius: var(--radius); background: var(--destructive-soft) }

/* A broken join is shown where it is, between the two figures. */
.at-join { order: -1 }
