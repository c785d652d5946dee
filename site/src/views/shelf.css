.shelf { flex: none; padding-top: 0.8rem; border-top: 1px solid var(--edge) }
h2 { font-size: 1.15rem; font-style: italic; font-weight: 400; letter-spacing: 0 }
p, small { color: var(--dim) }
ul { margin: 0; padding: 0; list-style: none }
li { display: flex; align-items: center; gap: 0.4rem; margin: 0; padding-top: 0.5rem }

.sign {
  display: grid;
  flex: 1;
  grid-template: auto auto / 6rem minmax(0, 1fr);
  gap: 0 0.8rem;
  min-width: 0;
  border-radius: var(--radius);
  text-align: start;
}

.sign:hover { background: var(--edge) }
.sign strong { align-self: end; overflow-wrap: anywhere }
.sign small { align-self: start }
.thumbnail { grid-row: span 2; align-self: center; height: 4.5rem; overflow: hidden; border-radius: var(--radius) }
