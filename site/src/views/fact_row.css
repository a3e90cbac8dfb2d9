.fact { display: flex; align-items: center; gap: 0.5rem; margin: 0; padding: 0.15rem 0 0.15rem 0.7rem; border-inline-start: 3px solid var(--tone) }
.fact.unseen { border-color: var(--rule) }
.fact > div { display: grid; flex: 1; min-width: 0; overflow-wrap: anywhere }
.sentence { font: 1.02rem/1.3 var(--font-heading) }
small { color: var(--muted-foreground) }
.fact:not(.unseen) .standing { font-weight: 600; color: var(--tone) }
.buttons { display: inline-flex; flex: none; color: var(--muted-foreground) }
.buttons button { color: inherit }
