dl {
  display: grid;
  grid-template-columns: max-content minmax(0, 1fr);
  gap: 0.25rem 1.5rem;
  align-items: baseline;
  margin: 0;
}

dt { color: var(--muted-foreground); }
dd { margin: 0; font-size: 2rem; line-height: 1.25; }

dl.long dd { font-size: 1.15rem; }
mark { border-radius: 0.2rem; background: var(--destructive-soft); color: var(--destructive); }

@media (max-width: 40rem) {
  dl { grid-template-columns: minmax(0, 1fr); }
  dd { font-size: 1.5rem; }
}

/* On paper, style.css lays out .named-values without a grid, and says why. */
@media print {
  .named-values { --name-width: 9rem; }
  dt { padding-top: 0.85rem; }
  dd { margin-bottom: 0.25rem; }
  dl.long dt { padding-top: 0; }
}
