.finished { display: grid; gap: 0.9rem; justify-items: center; margin-block: auto; text-align: center }
.finished p { color: var(--dim) }
.finished h2 { font-size: 2.6rem; line-height: 1.1; overflow-wrap: anywhere }

@media (max-width: 44rem), (max-height: 34rem) {
  /* This leaves the foot of the desk bare, since a finger may still be tapping where Nudge or Hint was. */
  .finished {
    display: flex;
    flex: 1;
    flex-wrap: wrap;
    place-content: safe center;
    gap: clamp(0.3rem, 1.2svh, 0.6rem);
    margin: -0.6rem -0.6rem 2.75rem;
    padding: 0.4rem 0.6rem;
    overflow-y: auto;
  }

  .finished h2 { width: 100%; font-size: clamp(1.8rem, 5.5svh, 2.6rem) }
  .finished p { width: 100%; font-size: 0.9rem }
}
