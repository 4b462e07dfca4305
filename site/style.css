@import "stet/look";

@palette { color: #0f6b78; gray: cool }

:root {
  --font-size: 14px;
  --background: var(--card);
  --desk: light-dark(#eef2f4, #101417);
  --plastic: light-dark(#fdfefe, #232a30);
  --plastic-edge: light-dark(#c9d3d9, #3b454d);
  --hollow: light-dark(#f1f4f6, #171c20);
}

html, body { background: var(--desk) }

/* A name may be one long word, which only its end tells from another. */
body { overflow-wrap: anywhere }

/* These have figures and units in tight boxes, which would be misread if they broke. */
.plate, .rack, .picture, .ordinal, .input { overflow-wrap: normal }

h2 { font-size: 1rem; margin: 0 }
h3 { font-size: 0.875rem; margin: 0 }
dialog h2 + p { margin-top: 0.5rem }

.panel {
  display: flex;
  flex-direction: column;
  gap: 0.75rem;
  min-width: 0;
  padding: 1rem;
  border: 1px solid var(--border);
  border-radius: 0.75rem;
  background: var(--card);
}

.panel p { margin: 0 }

.notices { display: grid; gap: 0.5rem }
@media screen { .notices { max-height: 17rem; overflow-y: auto } }

/* A stage has its settings, its main work and then a margin, which moves below if there's no room. */
.stage { display: grid; grid-template-columns: 15rem minmax(0, 1fr) 24rem; gap: 1.25rem; align-items: start }

/* The plate is half as wide again as it's high, and shouldn't outgrow the window. */
.easel { --gap: 0.9rem; justify-self: center; width: min(100%, max(36rem, (100dvh - 21.5rem) * 1.45)) }
.easel > .hint { margin: 0; text-align: center }

@media (width < 78rem) {
  .stage { grid-template-columns: 15rem minmax(0, 1fr) }
  .stage > .margin { grid-column: 1 / -1 }
}

@media (width < 50rem) {
  .stage { grid-template-columns: minmax(0, 1fr) }
  .easel { order: -1 }
}
