.summary { gap: 1.25rem; padding: clamp(1.1rem, 4vw, 2.25rem) }
.summary > p { margin: 0 }
.sentence { font: 1.1rem var(--font-heading) }
