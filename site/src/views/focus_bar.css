.focus { display: flex; flex-wrap: wrap; align-items: center; gap: 0.4rem 0.75rem; outline: none }
.focus > label { display: flex; align-items: center; gap: 0.4rem; font: 600 1.05rem var(--font-heading) }
.focus > label :global(svg) { color: var(--gold) }
.focus > :global(.multi-select) { flex: 1 1 18rem; width: auto; min-width: 0; max-width: 42rem }
.size { color: var(--muted-foreground) }
.pick { overflow-wrap: anywhere }
.narrowing { width: fit-content }
