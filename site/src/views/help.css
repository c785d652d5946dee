.help { width: 44rem; max-width: calc(100vw - 1.5rem); background: var(--panel); font-size: 0.95rem }
h2 { outline: none; font-family: var(--font-heading); font-size: 1.6rem; font-style: italic; font-weight: 400 }
h3 { margin: 0; font-size: 1rem }
p, ul { margin: 0.4rem 0 0.9rem; color: var(--dim) }
b { color: var(--foreground) }
button { margin-top: 1rem }

@media (width > 44rem) {
  .help :global(.shortcuts) { display: grid; grid-template-columns: 1fr 1fr; column-gap: 2rem }
}
