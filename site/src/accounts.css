dl { display: block; margin: 0.5rem 0 1rem; font-size: 0.875rem; }
dl > div { display: flex; justify-content: space-between; gap: 0.5rem; padding: 0.35rem 0; border-top: 1px solid var(--rule); }
dl > .total { border-top-color: var(--ink); font-weight: 600; }
dt, dd { margin: 0; color: inherit; font: inherit; }
small { color: var(--soft); font-size: 0.75rem; white-space: nowrap; }
