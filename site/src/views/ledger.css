.sentence { font: 1.02rem var(--font-heading) }
.disputes { gap: 0.5rem; padding: 1.25rem; border-radius: 14px }
.disputes h2, .disputes h3, .disputes p { margin: 0 }
.cases { display: grid; grid-template-columns: repeat(auto-fill, minmax(min(22rem, 100%), 1fr)); gap: 0.75rem; margin-top: 0.4rem }
.case { gap: 0.6rem; padding: 1rem }
.entries { --background: var(--card) }
