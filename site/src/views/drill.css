.drill { display: grid; grid-template-columns: minmax(0, 1fr); gap: 1rem; width: 100%; max-width: 46rem; margin-inline: auto }
h1 { font-size: clamp(1.45rem, 4.5vw, 2rem); line-height: 1.2; outline: none; text-wrap: balance; overflow-wrap: anywhere }
.empty { justify-items: center; padding-block: 3rem }

.tally { display: flex; flex-wrap: wrap; align-items: center; gap: 0.5rem 1rem; color: var(--muted-foreground) }
.pips { display: flex; flex: 1; gap: 4px }
.pips i { flex: 1; max-width: 1.6rem; min-width: 0.5rem; height: 6px; border-radius: 3px; background: var(--tone, var(--rule)) }
.pips .now { background: var(--gold) }

.trail { display: flex; gap: 0.8rem; padding: 0.9rem 1.1rem; border-radius: 12px; background: color-mix(in oklab, var(--tone) 11%, var(--card)) }
.trail :global(svg) { flex: none; width: 1.3rem; height: 1.3rem; margin-top: 0.15rem; color: var(--tone) }
.trail p { margin: 0 }
.missed i { font: italic 1.1rem var(--font-heading) }
.step b { white-space: nowrap }

.asking { gap: 1.5rem; padding: clamp(1.1rem, 4vw, 2.25rem); animation: deal 180ms ease-out }
.choices { display: grid; grid-template-columns: repeat(auto-fit, minmax(min(15rem, 100%), 1fr)); gap: 0.7rem }
.choice {
  justify-content: start;
  gap: 0.8rem;
  height: auto;
  min-height: 3.6rem;
  padding: 0.6rem 1rem;
  border: 1px solid var(--rule);
  background: var(--background);
  font: 500 1.2rem var(--font-heading);
  text-align: start;
  white-space: normal;
  overflow-wrap: anywhere;
}
.choice:hover { border-color: var(--gold); background: color-mix(in oklab, var(--gold) 14%, var(--card)) }
footer { display: flex; flex-wrap: wrap; align-items: center; justify-content: space-between; gap: 0.5rem }

@media (hover: hover) {
  [data-key]::before {
    content: attr(data-key) / "";
    flex: none;
    padding: 0 0.4rem;
    border: 1px solid var(--rule);
    border-radius: 5px;
    font: 0.75rem/1.25rem var(--font-sans);
    color: var(--muted-foreground);
  }
}

@keyframes deal { from { opacity: 0.4; translate: 0.75rem } }
@media (prefers-reduced-motion: reduce) { .asking { animation: none } }
