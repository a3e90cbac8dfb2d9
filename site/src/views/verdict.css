.verdict { padding: clamp(1.1rem, 4vw, 2.25rem) }
h1 { font-size: clamp(1.25rem, 4vw, 1.6rem); line-height: 1.2; overflow-wrap: anywhere }
h2 { margin: 0.5rem 0 0; font: 600 0.75rem var(--font-sans); letter-spacing: 0.08em; text-transform: uppercase; color: var(--muted-foreground) }

.result { display: flex; flex-wrap: wrap; align-items: center; gap: 0.8rem; padding: 0.9rem 1.1rem; border-radius: 12px; background: color-mix(in oklab, var(--tone) 11%, var(--card)) }
.result > :global(svg) { width: 1.7rem; height: 1.7rem; color: var(--tone) }
.result > div { flex: 1 1 12rem }
.result p { margin: 0 }
.result button { margin-inline-start: auto }
.answer { margin-inline-start: 0.1rem; font: 600 1.35rem var(--font-heading) }

.chain { margin: 0; padding: 0; list-style: none }
.chain li { position: relative; display: flex; flex-wrap: wrap; align-items: baseline; justify-content: space-between; gap: 0 1rem; margin: 0; padding: 0 0 0.8rem 1.8rem }
.chain li::before { content: ""; position: absolute; top: 0.35rem; left: 0.1rem; z-index: 1; width: 0.8rem; height: 0.8rem; border-radius: 50%; background: var(--tone) }
.chain li:not(:last-child)::after { content: ""; position: absolute; inset: 0.7rem auto -0.7rem calc(0.5rem - 1px); border-left: 2px solid var(--rule) }
.sentence, .therefore { margin-inline-end: 0.6rem; font: 1.1rem/1.35 var(--font-heading) }
.therefore { font-style: italic }
.chain .therefore::before { border-radius: 2px; background: var(--gold); rotate: 45deg }
.mark { font-size: 0.85rem; color: var(--muted-foreground) }
.slipped .sentence, .slipped .mark { font-weight: 600; color: var(--tone) }
.chain .old-answer { flex-basis: 100%; margin: 0; font-size: 0.85rem }
