.street { max-width: 72rem; margin: 0 auto; padding: 0 1.5rem 4rem }

.shopfront {
  display: grid;
  grid-template: 33rem / 1fr 1fr;
  align-items: center;
}

.shopfront .window {
  height: 100%;
  min-width: 0;
}

.shopfront :global(canvas) {
  mask:
    linear-gradient(to right, transparent, #000 18% 82%, transparent),
    linear-gradient(transparent, #000 5% 96%, transparent);
  mask-composite: intersect;
}

.pitch { display: grid; gap: 1.5rem; justify-items: start }
.pitch h1 { font-size: clamp(2.6rem, 5.8vw, 4.7rem); line-height: 1.05 }
.pitch h1 span { --gas: var(--blue); display: block; font-size: 0.5em; margin-bottom: 0.2em }
.pitch p { max-width: 29rem; color: var(--dim); font-size: 1.15rem; line-height: 1.55 }

@media (max-width: 44rem) {
  .street { padding-inline: 1rem }
  .shopfront { grid-template: 20rem auto / 1fr; margin-bottom: 2.5rem }
  .shopfront .window { order: -1 }
  .pitch { gap: 1rem; justify-items: center; text-align: center }
  .pitch p { font-size: 1rem }
}
