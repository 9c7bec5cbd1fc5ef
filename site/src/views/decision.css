#gauge {
  position: relative;
  height: 1.2rem;
  margin: 1.3rem 25% -0.7rem;
  border: 2px solid var(--muted-foreground);
  border-bottom: 0;
}

#gauge span { position: absolute; translate: -50%; }
.half { bottom: 1.6rem; left: 50%; color: var(--muted-foreground); font-size: 0.75rem; }
.half::after { content: ""; position: absolute; top: 100%; left: 50%; height: 1rem; border-left: 1px solid; }
.needle { top: -7px; border: 6px solid var(--foreground); border-radius: 50%; }

#candidates { display: grid; grid-template-columns: repeat(2, minmax(0, 1fr)); gap: 0.6rem; }

.candidate {
  padding: 0.5rem 0.75rem;
  border: 2px solid var(--border);
  border-radius: 0.5rem;
  font-size: 0.9rem;
  text-align: center;
}

.candidate small { color: var(--muted-foreground); font-weight: 600; }
.chosen { border-color: var(--primary-text); background: var(--card); }
.chosen small { color: var(--primary-text); }
.binary { font-family: var(--font-digits); overflow-wrap: anywhere; }
.binary small { color: var(--muted-foreground); font: 0.8rem var(--font-sans); }
.binary span { color: var(--tone); }
.candidate :global(.exact) { word-break: break-all; }

@media (max-width: 40rem) {
  .candidate { padding-inline: 0.3rem; font-size: 0.8rem; }
}

/* "Halfway" is written above the gauge, so a page can't start there. */
@media print {
  #gauge { margin-top: 2rem; break-before: avoid; break-after: avoid; }
  #candidates { break-inside: avoid; }
}
