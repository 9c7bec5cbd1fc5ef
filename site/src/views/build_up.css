/* The slider's thumb lines up with the steps of the chart above it. */
.chooser {
  display: grid;
  grid-template-columns: 1fr 6.5rem 1fr;
  align-items: center;
  gap: 0.25rem 0;
  padding-inline: 0.7rem 0.2rem;
}

input { grid-column: 1 / -1; width: 100%; }
b { text-align: center; font-variant-numeric: tabular-nums; }
button:first-of-type { justify-self: end; }

@media screen {
  section { margin-top: var(--gap-above); }
}

@media print {
  .chooser { break-inside: avoid; }
  input, button { visibility: hidden; }
}
