.count-along { position: sticky; top: 4.5rem }
.count-along > button { width: 100% }

.stage {
  display: grid;
  gap: .2rem;
  justify-items: center;
  padding: 1rem 1rem 1.3rem;
  border-radius: var(--radius);
  background: radial-gradient(circle at 50% 25%, #6b2450, var(--velvet) 75%);
  text-align: center;
}

#count { display: grid; place-items: center; height: 5.5rem; font: 5rem/1 var(--font-heading); color: var(--gilt) }
#count :global(svg) { width: 3rem; height: 3rem }
#now { font: 1.4rem var(--font-heading) }

@media (max-width: 56rem) {
  .count-along { position: static; scroll-margin-block: 5rem }
}
