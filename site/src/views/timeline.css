.timeline { --titles: 6.5rem; position: relative; display: grid; width: calc(var(--titles) + (100% - var(--titles)) * var(--zoom)); padding-top: 1.6rem; font-size: 0.85rem }
.axis { position: absolute; inset: 0 0 0 var(--titles) }
.axis span, .axis i { position: absolute; inset-block: 0 }
.axis span { translate: -50%; font-size: 0.75rem; color: var(--muted-foreground) }
.axis span::after { content: ""; position: absolute; inset: 1.3rem auto 0 50%; border-left: 1px solid var(--rule); opacity: 0.5 }
.axis i { top: 1.3rem; z-index: 1; border-left: 1.5px dashed var(--primary-text); translate: -50% }

.lane { display: grid; grid-template-columns: var(--titles) 1fr; align-items: center }
.throne + .life { margin-top: 0.5rem }
/* A name wraps, and its row grows to hold it. */
.title { min-width: 0; padding: 0.35rem 0.2rem; font: 600 1rem/1.1 var(--font-heading); overflow-wrap: anywhere }
.throne .title { font-style: italic; color: light-dark(#7d5a08, var(--gold)) }
.track { position: relative; height: 1.85rem }
.throne .track { height: 2.3rem }
.track > * { position: absolute }

.reign {
  inset-block: 0.25rem;
  min-width: 4px;
  overflow: clip;
  border-inline: 1px solid var(--card);
  border-bottom: 3px solid var(--tone);
  border-radius: 5px 5px 0 0;
  background: color-mix(in oklab, var(--gold) 38%, var(--card));
  font-size: 0.75rem;
  line-height: 1.6rem;
  text-align: center;
  white-space: nowrap;
}
.reign span { position: sticky; inset-inline: var(--titles) 0; display: inline-block; max-width: 100%; overflow: hidden; text-overflow: ellipsis; vertical-align: top }
.reign.unseen { border-bottom-color: var(--gold) }

.years { top: calc(50% - 3px); height: 6px; background: var(--rule) }
.birth, .death { top: 50% }
.birth > *, .death > *, .alone::before { position: absolute; translate: 0 -50% }
b { left: -6px; width: 12px; height: 12px; border: 1.5px solid var(--tone); border-radius: 50%; background: var(--tone) }
b.unseen { background: var(--card) }
small { font-size: 0.75rem; color: var(--foreground); white-space: nowrap }
.birth small { right: 10px }
.death small { left: 10px }
.alone::before { content: ""; width: min(3.5rem, 6vw); height: 6px }
.birth.alone::before { left: 0; background: linear-gradient(to right, var(--rule), transparent) }
.death.alone::before { right: 0; background: linear-gradient(to left, var(--rule), transparent) }

.zooming { position: relative; height: 2.75rem }
.zoomed { max-height: 60vh; overflow: auto }
.zoomed .title { position: sticky; left: 0; z-index: 1; align-self: stretch; align-content: center; background: var(--card) }

/* A year that reaches the names leaves the frame at once, since half of one reads as another. */
.zoomed .axis { container-type: inline-size }
.zoomed .axis span { --overlap: calc(var(--scrolled) + 50% - var(--along) * 1cqw); translate: calc(-50% - clamp(0px, var(--overlap) * 1e6, 100vw)) }

@media (max-width: 40rem) {
  .timeline { --titles: 4.5rem }
  .title { padding-inline: 0.1rem; font-size: 0.85rem }
}
