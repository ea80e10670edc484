.controls {
  display: grid;
  grid-template-columns: 1.4fr minmax(15rem, 1.3fr) 1fr minmax(9.5rem, 1fr) minmax(8.5rem, 1fr);
  gap: 0.25rem clamp(1rem, 2.5vw, 2.25rem);
  padding: 0.6rem 0 0.5rem;
  border-top: 1px solid var(--ink);
  border-bottom: 1px solid var(--rule);
  background: var(--paper);
}

.choices { display: flex; }

.choices button {
  display: grid;
  flex: 1;
  place-content: center;
  height: 1.75rem;
  min-height: 0;
  border-radius: var(--radius);
  color: var(--soft);
  font-size: 0.8125rem;
}

.choices button:hover { background: var(--rule); }
.choices button[aria-pressed="true"] { background: var(--blue); color: var(--paper); }
.choices .landscape { margin-inline-start: 0.75rem; }

/* The controls stay in reach of whatever is scrolled to, unless they'd hide too much of it. */
@media screen and (min-height: 36rem) {
  .controls { position: sticky; top: 0; z-index: 5; }
}

@media (width < 62rem) {
  .controls { grid-template-columns: repeat(12, minmax(0, 1fr)); gap: 0.25rem 0.875rem; }
  .controls > :global(.control) { grid-column: span 4; }
  .controls > :global(.control:first-child) { grid-column: span 5; }
  .controls > .control.paper { grid-column: span 7; }
}
