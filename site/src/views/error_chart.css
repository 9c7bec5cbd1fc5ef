figure {
  margin: 0;
  padding: 1rem;
  border: 1px solid var(--border);
  border-radius: 0.75rem;
  background: var(--card);
}

figcaption { margin-top: 0.5rem; color: var(--muted-foreground); font-size: 0.8rem; }

/* It's drawn in strokes and fills, which a printer keeps even with backgrounds off. */
.graph { padding-inline: 1.25rem 0.75rem; break-inside: avoid; font-size: 0.8rem; }
.graph { forced-color-adjust: none; background: var(--card); color: var(--foreground); }
.graph > b { display: block; }
.step-name { text-align: center; }

.area, .step-labels { position: relative; }
.area { cursor: pointer; }
svg { display: block; width: 100%; height: 11rem; overflow: visible; }

/* The ends' labels can be long, so they go over and under the points, and not beside them. */
.end, .zero-label, .step-labels { font-family: var(--font-digits); white-space: nowrap; }
.end { height: 1.75rem; line-height: 1.75rem; }
.zero-label { position: absolute; left: -1.25rem; translate: 0 -50%; }
.step-labels { height: 1.6rem; border-top: 1px solid var(--muted-foreground); line-height: 1.5rem; }
.step-labels span { position: absolute; translate: -50%; }

.end-line { stroke: var(--muted-foreground); stroke-dasharray: 1 4; }
.zero-line { stroke: var(--muted-foreground); stroke-width: 2; }
.point { fill: var(--destructive); }
.picked-line, .picked-point { fill: none; stroke: var(--primary-text); stroke-width: 2; }
