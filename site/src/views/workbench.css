.finished { display: grid; gap: 0.9rem; justify-items: center; margin-block: auto; text-align: center }
.finished p { color: var(--dim) }
.finished h2 { font-size: 2.6rem; line-height: 1.1; overflow-wrap: anywhere }

@media (max-width: 44rem) {
  .finished { gap: 0.6rem; padding-block: 0.6rem }
}
