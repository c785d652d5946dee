.note {
  --ink: #2b2118;
  position: relative;
  display: flex;
  flex-direction: column;
  min-height: 0;
  padding: 1.3rem 1.1rem 0.9rem;
  border-radius: 2px;
  background: linear-gradient(160deg, #f4e9cf, #e4d3ae);
  box-shadow: 0 0.5rem 1.5rem rgb(0 0 0 / 0.5);
  color: var(--ink);
  font-family: var(--font-heading);
}

/* A strip of masking tape holds it up. */
.note::before {
  content: "";
  position: absolute;
  inset: -0.6rem 37% auto;
  height: 1.3rem;
  background: rgb(255 120 180 / 0.6);
  rotate: -2deg;
}

h2, p { color: #5c4a36; font-size: 1rem; font-style: italic; font-weight: 400; letter-spacing: 0 }

/* A long note scrolls, sooner than push the tools and a nudge out of the window. */
ol {
  display: grid;
  grid-template-columns: repeat(auto-fill, minmax(2.15rem, 1fr));
  gap: 0.25rem;
  margin: 0 -0.6rem;
  padding: 0.6rem;
  overflow-y: auto;
  list-style: none;
}

li { margin: 0 }

.run {
  display: grid;
  place-content: center;
  justify-items: center;
  gap: 0;
  width: 100%;
  height: 2.6rem;
  min-height: 0;
  padding: 0;
  border: 1px solid rgb(92 74 54 / 0.3);
  border-radius: 5px;
  background: rgb(255 255 255 / 0.35);
  box-shadow: none;
  color: var(--ink);
  font: 700 1.2rem / 1.1 var(--font-sans);
}

.run:hover { border-color: var(--ink) }
.run small { color: inherit; font-size: 0.7rem; line-height: 1 }
.run.laid { border-color: transparent; background: #f7a8cc }
.run.painted { background: #1a161f; color: #e8e0f0 }
.run.nudged { border-color: transparent; background: var(--blue) }
.run[aria-current="true"] { box-shadow: 0 0 0 2.5px #e06a00, 0 0 0.7rem 2px rgb(255 140 40 / 0.8) }
.run:focus-visible { outline-color: var(--ink) }

.pin {
  display: grid;
  place-items: center;
  place-self: center;
  width: 1.7rem;
  height: 1.7rem;
  border: 2px solid #8a6716;
  border-radius: 50%;
  background: #e9c46a;
  font: 700 0.9rem / 1 var(--font-sans);
}

.pin.behind { background: #050507; color: #e9c46a }

@media (max-width: 44rem), (max-height: 34rem) {
  .note { flex: none; padding: 0.4rem 0.6rem }
  .note::before, h2 { display: none }
  p { font-size: 0.9rem }
  ol { grid-template-columns: repeat(auto-fill, minmax(1.85rem, 1fr)); gap: 0.2rem; padding-block: 0.2rem; overflow: visible }
  .run { height: 2.1rem; font-size: 1rem }
}
