.finished { display: grid; gap: 0.9rem; justify-items: center; margin-block: auto; text-align: center }
.finished p { color: var(--dim) }
.finished h2 { font-size: 2.6rem; line-height: 1.1; overflow-wrap: anywhere }

/* What's said scrolls by itself, so that it never moves the tools out from under a finger. */
.sayings { flex: 1 0 5.5rem; overflow-y: auto }
.sayings p.advice { margin-top: 1rem }
.nudge { margin-bottom: 0.8rem; padding: 0.6rem 0.8rem; border: 1px solid var(--blue); border-radius: var(--radius); line-height: 1.4 }
.nudge .offer { margin-top: 0.3rem; color: var(--blue) }

@media (max-width: 44rem), (max-height: 34rem) {
  /* Here the tools keep to the foot of the desk, and the note and what's said scroll together behind them. */
  .dock { position: sticky; bottom: 0; order: 1; background: var(--panel); box-shadow: 0 0.3rem 0 0.7rem var(--panel) }
  :global(.desk):has(.dock) { scroll-padding-block: 0.4rem 7rem }
  .sayings { flex-basis: auto; overflow: visible }
  .sayings p.advice { margin-top: 0.5rem }
  .nudge { margin-bottom: 0.5rem; padding: 0.4rem 0.6rem; font-size: 0.9rem }

  /* This leaves the foot of the desk bare, since a finger may still be tapping where Nudge or Hint was. */
  .finished {
    display: flex;
    flex: 1;
    flex-wrap: wrap;
    place-content: safe center;
    gap: clamp(0.3rem, 1.2svh, 0.6rem);
    margin: -0.6rem -0.6rem 2.75rem;
    padding: 0.4rem 0.6rem;
    overflow-y: auto;
  }

  .finished h2 { width: 100%; font-size: clamp(1.8rem, 5.5svh, 2.6rem) }
  .finished p { width: 100%; font-size: 0.9rem }
}
