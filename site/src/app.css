main {
  display: grid;
  grid-template-columns: 21rem minmax(0, 1fr);
  gap: 1.5rem 2.5rem;
  align-items: start;
  max-width: 78rem;
  margin: 0 auto;
  padding: 1.75rem 1.5rem 4rem;
}

header { grid-column: 1 / -1; }
header h1 { margin: 0; font-size: clamp(1.7rem, 4vw, 2.4rem); }
header p { margin: 0.35rem 0 0; color: var(--muted-foreground); }

footer { font-size: 0.85rem; }

.controls {
  display: grid;
  gap: 1.4rem;
  padding: 1.1rem;
  border: 1px solid var(--border);
  border-radius: 0.75rem;
  background: var(--muted);
}

.results { display: grid; grid-template-columns: minmax(0, 1fr); gap: 2rem; }

/* The controls stay in view only where all of them fit in the window. */
@media (width > 60rem) and (height > 40rem) {
  .controls { position: sticky; top: 1rem; }
}

@media (width <= 60rem) {
  main { grid-template-columns: minmax(0, 1fr); padding-inline: 1rem; }
  .controls { grid-template-columns: repeat(auto-fit, minmax(min(16rem, 100%), 1fr)); }
}

@media print {
  main, .results { display: block; }
  .controls { margin-block: 1.5rem; break-inside: avoid; }
  .results > :global(* + *) { margin-top: 2rem; }
}
