/* It's as tall with its buttons as without, or the map would jump under a finger. */
#selection { display: flex; align-items: center; gap: 0.375rem; min-height: 2.25rem; }
p { flex: 1; margin: 0; color: var(--soft); font-size: 0.8125rem; line-height: 1.25; }
b { color: var(--ink); font-weight: 600; }
fieldset { display: flex; flex: none; gap: inherit; margin: 0; padding: 0; border: 0; }
