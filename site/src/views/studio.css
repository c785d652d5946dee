.swatches { display: flex; justify-content: space-between; padding: 0.3rem }

.swatch {
  width: 2rem;
  height: 2rem;
  min-height: 0;
  border-radius: 50%;
  background: currentcolor;
  box-shadow: 0 0 0.7rem currentcolor;
}

.swatch[aria-pressed="true"] { box-shadow: 0 0 0 3px var(--panel), 0 0 0 5px #fff }
