.remedy { --gap: .4rem; padding: .7rem; border-radius: var(--radius); background: var(--destructive-soft) }
