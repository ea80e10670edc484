#sheet-list { container-type: inline-size; }
.sheets { margin-top: 0.5rem; border: 0; border-radius: 0; background: none; font-size: 0.8125rem; }
.sheets :global(table) { width: 100%; min-width: 0 !important; table-layout: auto !important; }
.sheets :global(:is(col, th)) { width: auto !important; min-width: 0 !important; }
.sheets :global(:is(th, td)) { height: 1.75rem; padding: 0 0.5rem; font-size: 0.8125rem; line-height: 1; }
.sheets :global(th) { background: var(--paper); }
.sheets :global(tr) { --row-background: var(--paper); }
.sheets :global(tr:is(.pointed, .picked)) { --row-background: color-mix(in srgb, var(--blue) 12%, var(--paper)); }

/* Headings and names wrap where they have to, which leaves room for the figures. */
.sheets :global(:is(th, th *, td:nth-child(2))) { white-space: normal; }
.sheets :global(th *) { overflow: visible; text-align: inherit; }

@media screen {
  .sheets { max-height: 24rem; }
}

/* A number has the shape that it has on the index. */
.pick { width: 1.5rem; height: 1.5rem; min-height: 0; border: 1px solid; border-radius: 50%; color: var(--blue); font-size: 0.75rem; font-weight: 600; text-align: center; }
.pick.square { border-radius: 0; }
.pick[aria-pressed="true"] { border: 2.5px solid var(--ink); }

.gauge { display: inline-block; width: 3rem; margin-inline-start: 0.5rem; background: var(--rule); vertical-align: middle; forced-color-adjust: none; }
.gauge i { display: block; min-width: 1px; height: 4px; background: var(--park-edge); }
.gauge .bare { min-width: 0; }
.placed { color: var(--blue); }

/* This goes by the table's own width, since it's narrow on a small laptop as well as on a phone. */
@container (width < 29rem) {
  .gauge { display: none; }
  .sheets :global(:is(th, td)) { padding: 0 0.2rem; }
  .sheets :global(th button) { margin: 0; padding: 0; }
}

/* A phone has room for one of the two measures, and keeps the one that makes a sliver. */
@media (width < 40rem) {
  .sheets :global(tr > :nth-child(3)) { display: none; }
}
