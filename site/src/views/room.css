/* A swipe on the board bends the tube, so the room always fits the window, and only the desk scrolls. */
.room {
  --desk-width: clamp(22rem, 32vw, 25rem);
  display: grid;
  grid-template: auto minmax(0, 1fr) / minmax(0, 1fr) var(--desk-width);
  height: 100dvh;
}

header {
  grid-column: 1 / -1;
  display: flex;
  align-items: center;
  gap: 0.4rem;
  padding: 0.4rem 0.6rem;
  border-bottom: 1px solid var(--edge);
}

h1 {
  flex: 1;
  overflow: hidden;
  font-size: 1.35rem;
  font-style: italic;
  font-weight: 400;
  letter-spacing: 0;
  text-overflow: ellipsis;
  white-space: nowrap;
}

.stage { position: relative }
.stage :global(canvas) { position: absolute; inset: 0; outline: none; cursor: pointer; touch-action: none }

/* The flame already shows where the keys will act, so the focus needs only a thin line. */
.stage:has(:global(:focus-visible)) { outline: 1px solid var(--dim); outline-offset: -1px; z-index: 1 }

.desk {
  display: flex;
  flex-direction: column;
  gap: 1rem;
  padding: 1.6rem 1.2rem 1.2rem;
  overflow-y: auto;
  border-left: 1px solid var(--edge);
  background: var(--panel);
}

/* A question goes over the board, where no button asks one, so that a tap too many can't answer it. */
.room :global(dialog.confirm) { right: var(--desk-width); max-width: calc(100% - var(--desk-width) - 1rem); overflow-wrap: anywhere }

@media (max-width: 44rem), (max-height: 34rem) {
  .room { --desk-width: min(21rem, 60vw) }
  header { padding-block: 0.1rem }
  h1 { font-size: 1.15rem }
  .room :global(dialog.confirm) { padding: 1rem }

  /* A mouse's scroll bar would otherwise shift the buttons as it came and went. */
  .desk { gap: 0.5rem; padding: 0.6rem; scrollbar-gutter: stable; scrollbar-width: thin }

  /* Here an order's tools keep to the foot of the desk, and the rest scrolls behind them. */
  .desk > :global(.dock) { position: sticky; bottom: 0; order: 1; background: var(--panel); box-shadow: 0 0.3rem 0 0.7rem var(--panel) }
  .desk:has(:global(.dock)) { scroll-padding-block: 0.4rem 7rem }
}

@media (max-width: 44rem) and (orientation: portrait) {
  /* The board's height is fixed, so that it can't move under a finger when the text below it wraps. */
  .room {
    --board-height: clamp(50svh, 100svh - 16rem, 19rem);
    grid-template: auto var(--board-height) minmax(0, 1fr) / minmax(0, 1fr);
  }

  .desk { border-left: 0 }

  .room :global(dialog.confirm) {
    inset: 3rem 0 calc(100% - 3rem - var(--board-height));
    max-width: calc(100% - 2rem);
    max-height: calc(var(--board-height) - 1rem);
  }
}
