.finished { display: grid; gap: 0.9rem; justify-items: center; margin-block: auto; text-align: center }
.finished p { color: var(--dim) }
.finished h2 { font-size: 2.6rem; line-height: 1.1; overflow-wrap: anywhere }

.sayings p.advice { margin-top: 1rem }
.nudge { margin-bottom: 0.8rem; padding: 0.6rem 0.8rem; border: 1px solid var(--blue); border-radius: var(--radius); line-height: 1.4 }
.nudge .offer { margin-top: 0.3rem; color: var(--blue) }

@media (max-width: 44rem), (max-height: 34rem) {
  .sayings p.advice { margin-top: 0.5rem }
  .nudge { margin-bottom: 0.5rem; padding: 0.4rem 0.6rem; font-size: 0.9rem }
  .finished { gap: 0.6rem; padding-block: 0.6rem }
}
