.spread { display: grid; grid-template-columns: minmax(0, 1fr) 21rem; align-items: start; gap: 1.25rem }
.spread > :global(aside) { position: sticky; top: 4.5rem }
.invitation h2 { margin: 0 }
.invitation p { margin: 0 }
.invitation .button { min-height: 2.75rem; font-size: 1rem }

@media (max-width: 58rem) {
  .spread { grid-template-columns: minmax(0, 1fr) }
  .spread > :global(aside) { position: static }
}
