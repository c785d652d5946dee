/* What's said scrolls by itself, so that it never moves the tools out from under a finger. */
.sayings { flex: 1 0 5.5rem; overflow-y: auto }
.sayings p.advice { margin-top: 1rem }
.nudge { margin-bottom: 0.8rem; padding: 0.6rem 0.8rem; border: 1px solid var(--blue); border-radius: var(--radius); line-height: 1.4 }
.nudge .offer { margin-top: 0.3rem; color: var(--blue) }

@media (max-width: 44rem), (max-height: 34rem) {
  /* Here it scrolls with the note, behind the tools. */
  .sayings { flex-basis: auto; overflow: visible }
  .sayings p.advice { margin-top: 0.5rem }
  .nudge { margin-bottom: 0.5rem; padding: 0.4rem 0.6rem; font-size: 0.9rem }
}
