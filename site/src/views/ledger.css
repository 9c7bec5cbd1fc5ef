dl { margin: 0; }

dl > div {
  display: grid;
  grid-template-columns: 14rem minmax(0, 1fr);
  gap: 0.1rem 1rem;
  align-items: center;
  padding: 0.4rem 0.75rem;
  border-radius: 0.4rem;
}

dt { color: var(--tone, var(--foreground)); font-weight: 600; line-height: 1.3; }
dt small { display: block; color: var(--muted-foreground); font-size: 0.8rem; font-weight: 400; }
dd { margin: 0; font-size: 0.95rem; }

/* Leaving room for a sign keeps the digits in columns. */
dd > :global(.exact:not(.signed)) { margin-left: 1ch; }

.sum { color: var(--muted-foreground); font-size: 0.8rem; }
.error { background: color-mix(in srgb, var(--tone) 9%, transparent); color: var(--tone); }
dl > .total { border-top: 3px double var(--border); border-radius: 0; }

@media (max-width: 40rem) {
  dl > div { grid-template-columns: minmax(0, 1fr); }
  dt small { display: inline; }
}

/* On paper, style.css lays out .named-values without a grid, and says why. A name with its note
   can be taller than its value, so each row has to hold its float. */
@media print {
  dl > .named-values { --name-width: 15rem; display: flow-root; }
  dt { padding-right: 1rem; }
}
