#packed { display: flex; flex-wrap: wrap; gap: 0.75rem 1rem; }
.bit-field { display: grid; align-content: start; color: var(--tone, var(--foreground)); font-size: 0.85rem; }
.bit-field small { color: var(--muted-foreground); font-size: 0.8rem; }
.cells { display: flex; flex-wrap: wrap; gap: 2px; margin-bottom: 0.25rem; }

.cells span {
  width: 1.7rem;
  border: 1px solid var(--tone, var(--foreground));
  border-radius: 0.3rem;
  background: var(--card);
  font: 600 1.1rem/2.1rem var(--font-digits);
  text-align: center;
}

.cells .one { background: var(--tone, var(--foreground)); color: var(--background); }

dl { display: grid; grid-template-columns: max-content minmax(0, 1fr); gap: 0.2rem 1rem; align-items: baseline; margin: 0; }
dt { color: var(--muted-foreground); }
dd { margin: 0; }

/* On paper, style.css lays out .named-values without a grid, and says why. */
@media print {
  #packed { break-inside: avoid; }
  .named-values { --name-width: 8rem; }
  dd { margin-bottom: 0.2rem; }
}
