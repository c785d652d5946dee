.interlude {
  display: grid;
  place-content: center;
  justify-items: center;
  gap: 1.2rem;
  min-height: 100svh;
  padding: 1.5rem;
  color: var(--dim);
  text-align: center;
}

.interlude h1 { font-size: 3rem }
