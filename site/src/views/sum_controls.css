section { --gap: 0.6rem; }
input { height: 2.75rem; font: 500 1.35rem var(--font-digits); }
.segmented { display: flex; width: 100%; margin-top: 0.3rem; }
.segmented button { flex: 1; height: 2.3rem; font-size: 1.35rem; }
.advice { margin: 0; color: var(--destructive); font-size: 0.875rem; }
.times-field label { display: flex; align-items: center; gap: 0.75rem; }
.times-field input { flex: 1; min-width: 0; height: 2.3rem; font-size: 1.1rem; }

/* On a phone the two numbers share a row, so that the answer is on the first screen. */
@media (max-width: 40rem) {
  section { display: grid; grid-template-columns: repeat(2, minmax(0, 1fr)); align-content: start; row-gap: 0; }
  input { width: 100%; font-size: 1.1rem; }
  .segmented { grid-area: 4 / 1 / 5 / 3; margin: var(--gap) 0 0; }
  .times-field { grid-area: 5 / 1 / 6 / 3; margin-top: var(--gap); }

  /* Their names, boxes and advice share three rows, so the boxes stay level if one name wraps. */
  .number-field, .number-field label { display: grid; grid-template-rows: subgrid; }
  .number-field { grid-row: span 3; }
  .number-field label { grid-row: span 2; align-items: end; column-gap: 0; }
}
