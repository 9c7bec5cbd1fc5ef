section { --gap: 0.6rem; }
input { height: 2.75rem; font: 500 1.35rem var(--font-digits); }
.segmented { display: flex; width: 100%; margin-top: 0.3rem; }
.segmented button { flex: 1; height: 2.3rem; font-size: 1.35rem; }
.advice { margin: 0; color: var(--destructive); font-size: 0.875rem; }

/* On a phone the two numbers share a row, so that the answer is on the first screen. */
@media (max-width: 40rem) {
  section { display: grid; grid-template-columns: repeat(2, minmax(0, 1fr)); align-content: start; }
  input { width: 100%; font-size: 1.1rem; }
  .segmented { grid-area: 2 / 1 / 3 / 3; margin: 0; }
}
