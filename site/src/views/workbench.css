.finished { display: grid; gap: 0.9rem; justify-items: center; margin-block: auto; text-align: center }
.finished p { color: var(--dim) }
.finished h2 { font-size: 2.6rem; line-height: 1.1; overflow-wrap: anywhere }

.sayings p.advice { margin-top: 1rem }
.nudge { margin-bottom: 0.8rem; padding: 0.6rem 0.8rem; border: 1px solid var(--blue); border-radius: var(--radius); line-height: 1.4 }
.nudge .offer { margin-top: 0.3rem; color: var(--blue) }

@media (max-width: 44rem) {
  /* If the page got shorter when a nudge went, it could scroll the board out from under a finger. */
  .sayings { flex: none; height: 19rem; overflow-y: auto }
  .sayings p.advice { margin-top: 0.5rem }
  .nudge { margin-bottom: 0.5rem; padding: 0.4rem 0.6rem; font-size: 0.9rem }

  /* A mouse's scroll bar would take its room from the board. */
  :global(html):has(.sayings) { scrollbar-width: none }
  .finished { gap: 0.6rem; padding-block: 0.6rem }
}
