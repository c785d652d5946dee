@import "stet/look";

@palette { color: #ff3e96; gray: cool }

/* Neon needs the night, so the page is dark on every device. Each screen's own styles are beside its views. */
:root {
  color-scheme: dark;
  --night: #0c0a11;
  --panel: #17131e;
  --edge: #322a3e;
  --dim: #b0a5c0;
  --pink: #ff3e96;
  --blue: #32b4ff;
  --flame: #ffb347;
  --font-heading: Georgia, "Liberation Serif", serif;
  --font-size: 1rem;
  --radius: 10px;
}

html, body { background: var(--night) }

h1, h2, p { margin: 0 }

canvas { display: block; width: 100%; height: 100% }

.neon {
  --gas: var(--pink);
  color: #fff0f7;
  font-family: var(--font-heading);
  font-style: italic;
  font-weight: 400;
  letter-spacing: 0;
  text-shadow: 0 0 0.04em #fff, 0 0 0.14em var(--gas), 0 0 0.4em var(--gas), 0 0 1em var(--gas);
}

/* The buttons and the lines of text beside a board. */
.tools { display: grid; grid-template-columns: repeat(4, 1fr); gap: 0.3rem }
.tools > * { gap: 0.2rem; padding-inline: 0.2rem; font-size: 0.85rem; white-space: nowrap }
.tools > [aria-pressed="true"] { background: var(--pink); color: var(--night) }
.tools.pairs { grid-template-columns: 1fr 1fr; gap: 0.4rem }
.tools.pairs > * { gap: 0.3rem; padding-inline: 0.3rem; font-size: 0.9rem }
.tools > .wide { grid-column: 1 / -1 }
.message { min-height: 3em; line-height: 1.4 }
.message.remark { color: var(--flame) }
.advice { padding-left: 0.8rem; border-left: 2px solid var(--blue); color: var(--dim) }

@media (max-width: 44rem), (max-height: 34rem) {
  .message, .advice { font-size: 0.9rem }

  /* At the foot of the window, a notice that nothing could be saved would cover the tools. */
  #notices { inset-block: 0 auto }
}
