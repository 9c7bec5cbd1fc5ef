ol { margin: 0.6rem 0 0; padding: 0; list-style: none; counter-reset: part; }

li {
  position: relative;
  display: grid;
  grid-template-columns: minmax(0, 1fr);
  gap: 0.7rem;
  margin: 0 0 0 0.8rem;
  padding: 0 0 1.75rem 1.5rem;
  border-left: 2px solid var(--border);
  counter-increment: part;
}

li:last-child { padding-bottom: 0; border-color: transparent; }

li::before {
  content: counter(part);
  position: absolute;
  left: calc(-0.8rem - 1px);
  width: 1.6rem;
  border-radius: 50%;
  background: var(--foreground);
  color: var(--background);
  font: 700 0.85rem/1.6rem var(--font-sans);
  text-align: center;
}

h3 { font-size: 1.1rem; line-height: 1.6rem; }
.stage { display: inline-block; }
.stage::first-letter { text-transform: uppercase; }

@media print {
  li { display: block; }
  ol > li > :global(:not(:first-child)) { margin-top: 0.7rem; }
}
