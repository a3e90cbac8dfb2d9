@import "stet/look";

/* Oxblood and gold on parchment. Each view's own rules are in the sheet beside it. */
@palette { color: #8a2b32; gray: warm }

:root {
  --font-heading: "Iowan Old Style", "Palatino Linotype", Palatino, "Book Antiqua", Georgia, "Liberation Serif", serif;
  --radius: 10px;
  --background: light-dark(#f7f1e6, #191513);
  --card: light-dark(#fffcf6, #241f1c);
  --popover: var(--card);
  --secondary: light-dark(#f2e9d8, #312a26);
  --accent: light-dark(#f1e7d5, #312a26);
  --muted: light-dark(#f2eadb, #2e2824);
  --border: light-dark(#e4dac7, #3a322d);
  --rule: light-dark(#d6c9b2, #4a4039);
  --gold: light-dark(#b98a1e, #d9ae4a);
}

/* A fact's status sets the tone of whatever draws it. */
.held { --tone: light-dark(#2c7a4f, #63c38d) }
.due { --tone: light-dark(#2a6aa8, #7db4ec) }
.weak { --tone: light-dark(#c2362b, #ff8a7a) }
.revised { --tone: light-dark(#7a45b5, #c39cf2) }
.contradicted { --tone: light-dark(#9c6500, #f5a742) }
.unseen { --tone: light-dark(#8f8371, #8d8175) }

h1 { font-size: 2.1rem; font-weight: 600 }
h2, dialog h2 { font-family: var(--font-heading); font-size: 1.4rem; font-weight: 600 }
.brand { font-family: var(--font-heading); font-size: 1.15rem }
.brand svg { color: var(--gold) }

.sheet {
  display: grid;
  grid-template-columns: minmax(0, 1fr);
  align-content: start;
  gap: 1rem;
  padding: clamp(0.8rem, 3vw, 1.25rem);
  border: 1px solid var(--rule);
  border-radius: 14px;
  background: var(--card);
}

.tag {
  padding: 0.1rem 0.6rem;
  border-radius: 1rem;
  background: color-mix(in oklab, var(--tone) 13%, transparent);
  color: color-mix(in oklab, var(--tone) 80%, var(--foreground));
  font-size: 0.8rem;
  font-weight: 600;
  white-space: nowrap;
}

.facts { display: grid; gap: 0.55rem; margin: 0; padding: 0; list-style: none; outline: none }

.note {
  display: grid;
  gap: 0.25rem;
  padding: 0.7rem 0.9rem;
  border-radius: var(--radius);
  background: color-mix(in oklab, var(--tone) 12%, var(--card));
}
.note q { font: 1.05rem var(--font-heading) }

/* A form grows as it warns of things, so it hangs from the top, where its fields stay still. */
@media (min-width: 40rem) {
  dialog:has(.pair) { margin-top: 8vh }
}

/* Two fields to a row. */
.pair { display: grid; grid-template-columns: repeat(2, minmax(0, 1fr)); align-items: start; gap: 1rem }
