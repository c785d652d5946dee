.street { max-width: 72rem; margin: 0 auto; padding: 0 1.5rem 4rem }

.shopfront {
  display: grid;
  grid-template: 33rem / 1fr 1fr;
  align-items: center;
}

.shopfront .window {
  height: 100%;
  min-width: 0;
}

.shopfront :global(canvas) {
  mask:
    linear-gradient(to right, transparent, #000 18% 82%, transparent),
    linear-gradient(transparent, #000 5% 96%, transparent);
  mask-composite: intersect;
}

.pitch { display: grid; gap: 1.5rem; justify-items: start }
.pitch h1 { font-size: clamp(2.6rem, 5.8vw, 4.7rem); line-height: 1.05 }
.pitch h1 span { --gas: var(--blue); display: block; font-size: 0.5em; margin-bottom: 0.2em }
.pitch p { max-width: 29rem; color: var(--dim); font-size: 1.15rem; line-height: 1.55 }
.pitch p.neon { color: #fff0f7; font-size: 1.6rem }
.pitch .button { height: 3rem; padding-inline: 1.5rem; font-size: 1.05rem }

.tally { color: var(--dim) }
section > header { display: flex; align-items: baseline; justify-content: space-between; margin-bottom: 1rem }
h2 { font-size: 1.6rem; font-family: var(--font-heading); font-style: italic; font-weight: 400 }

.orders {
  display: grid;
  grid-template-columns: repeat(4, 1fr);
  gap: 1rem;
  margin: 0;
  padding: 0;
  list-style: none;
}

.orders li { min-width: 0; margin: 0 }

.order {
  display: grid;
  align-content: start;
  height: 100%;
  padding-bottom: 0.8rem;
  overflow: hidden;
  border: 1px solid var(--edge);
  border-radius: var(--radius);
  background: var(--panel);
  color: inherit;
  text-decoration: none;
  transition: border-color 0.15s, box-shadow 0.15s;
}

.order:hover { border-color: var(--pink); box-shadow: 0 0 1.2rem rgb(255 62 150 / 0.3) }
.order strong, .order small { padding-inline: 0.8rem }
.order small { color: var(--dim) }
.thumbnail { position: relative; aspect-ratio: 4 / 3; margin-bottom: 0.6rem }
.thumbnail > :global(*) { position: absolute; inset: 0 }
.own span { --gas: #3cf06e; display: grid; place-items: center; background: var(--night); font-size: 1.4rem }

@media (max-width: 44rem) {
  .street { padding-inline: 1rem }
  .shopfront { grid-template: 20rem auto / 1fr; margin-bottom: 2.5rem }
  .shopfront .window { order: -1 }
  .pitch { gap: 1rem; justify-items: center; text-align: center }
  .pitch p { font-size: 1rem }
  .orders { grid-template-columns: 1fr 1fr; gap: 0.7rem }
}
