.meter { display: grid; gap: 0.75rem }
.bar { display: flex; gap: 2px; height: 0.5rem; border-radius: 1rem; overflow: hidden }
.bar span { flex-basis: 0; min-width: 4px; background: var(--tone) }
.bar .unseen { opacity: 0.35 }
.caption { margin-bottom: -0.4rem; font-size: 0.85rem }
.key, .waiting { display: flex; flex-wrap: wrap; gap: 0.25rem 1.1rem; margin: 0; padding: 0; list-style: none; font-size: 0.85rem }
.key li, .waiting li { margin: 0 }
.key li::before { content: ""; display: inline-block; width: 0.6em; height: 0.6em; margin-inline-end: 0.45em; border: 1px solid var(--tone); border-radius: 50%; background: var(--tone) }
.key .unseen::before { background: none }
.key .none { color: var(--muted-foreground) }
.key .none b { font-weight: inherit }
