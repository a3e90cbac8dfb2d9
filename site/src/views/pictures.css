.tools { display: flex; flex-wrap: wrap-reverse; align-items: start; gap: 0.5rem 1rem }
.tools > :global([role="tablist"]) { flex: 1000 1 auto }
.tools :global(input) { flex: 1 1 11rem; width: 11rem }
.window { --height: min(35rem, 85vw); height: var(--height) }
.window :global(.tree) { max-height: var(--height) }
.whose { margin: 0 0 0.5rem; font-size: 1.15rem; overflow-wrap: anywhere }
