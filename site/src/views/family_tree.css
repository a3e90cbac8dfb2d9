.tree { display: block; width: 100%; margin-inline: auto; user-select: none }
.line { fill: none; stroke: var(--tone); stroke-width: 2; stroke-linecap: round }
.line.unseen { stroke-width: 1.25 }
.line.contradicted { stroke-dasharray: 2 5 }
.line.weak, .line.revised { stroke-width: 3 }

rect { fill: var(--card); stroke: var(--rule); stroke-width: 1.25 }
text { text-anchor: middle; fill: var(--foreground) }
.name { font-family: var(--font-heading); font-weight: 600 }
.detail { font-size: 12px; fill: var(--muted-foreground); font-variant-numeric: tabular-nums }
.dot { fill: var(--tone) }
.dot.unseen { fill: none; stroke: var(--tone) }
.crown { fill: var(--gold); stroke: var(--card); stroke-width: 1.5; stroke-linejoin: round }

.person { cursor: pointer; outline: none }
.ruler rect { stroke: var(--gold) }
.person:hover rect { stroke: var(--primary-text) }
.person:focus-visible rect, .person[aria-pressed="true"] rect { stroke: var(--primary-text); stroke-width: 2.5 }
.marked { fill: color-mix(in oklab, var(--gold) 18%, var(--card)); stroke: var(--gold) }
