#events { display: grid; gap: 0.5rem; break-inside: avoid; }

/* With nothing to say it takes no room, but it stays on the page for screen readers to watch. */
#events:not(:has(p)) { position: absolute; }
