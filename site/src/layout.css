.shell > header { background: var(--velvet); --accent: #ffffff24; --secondary: #ffffff14 }
.brand { font-family: var(--font-heading); font-size: 1.1rem; color: var(--gilt) }
.account { display: flex; align-items: center; gap: .5rem; color: inherit; text-decoration: none }
.account-name { max-width: 12rem; overflow: hidden; text-overflow: ellipsis; white-space: nowrap }
.tally { padding-inline: .4rem; border-radius: 1rem; background: var(--gilt); color: var(--velvet); font-size: .75rem; font-weight: 700; white-space: nowrap }
.back { display: flex; align-items: center; gap: .35rem; width: fit-content; text-decoration: none }

/* A teacher's five links need most of a tablet's width. */
@media (max-width: 66rem) {
  .account-name { display: none }
}

@media (48rem < width <= 58rem) {
  .brand-name { display: none }
}

@media (max-width: 48rem) {
  nav { background: var(--velvet) }
  nav a { position: relative }
  .tally { position: absolute; top: .2rem; inset-inline-start: 60% }
}

.foyer { display: grid; grid-template-columns: 1fr 1fr; min-height: 100dvh }
.foyer-form { align-self: center; width: 100%; max-width: 27rem; margin-inline: auto; padding: 1.5rem }
.foyer-title { font: 2.6rem/1.1 var(--font-heading); color: var(--gilt) }
.foyer-poster :global(svg) { width: 3.5rem; height: 3.5rem; color: var(--gilt) }

.foyer-poster {
  display: grid;
  gap: 1rem;
  align-content: center;
  padding: 2rem 12%;
  font-size: 1.15rem;
  background: radial-gradient(circle at 30% 20%, #6b2450, var(--velvet) 70%);
}

@media (max-width: 48rem) {
  .foyer { grid-template: auto 1fr / 1fr }
  .foyer-form { align-self: start }
}
