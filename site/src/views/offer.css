.changes { display: grid; gap: 0.4rem; max-height: 40vh; padding: 0; overflow: auto; list-style: none }
.changes:empty { display: none }
li { display: grid; margin: 0; padding-inline-start: 0.7rem; border-inline-start: 3px solid var(--tone); font: 1.02rem/1.3 var(--font-heading) }
del { color: var(--muted-foreground) }
ins { text-decoration: none }
