b { color: var(--tone); }
button { justify-self: start; }

#chain, ol { display: flex; flex-wrap: wrap; gap: 0.4rem; }
#chain { align-items: center; }
#chain small { color: var(--muted-foreground); font-size: 0.8rem; }
ol { margin: 0; padding: 0; list-style: none; }

.stop, li {
  max-width: 100%;
  margin: 0;
  padding: 0.3rem 0.7rem;
  border: 1px solid var(--border);
  border-radius: 0.5rem;
  background: var(--card);
  break-inside: avoid;
}

li { display: flex; flex-direction: column; align-items: center; min-width: 5.6rem; font-size: 0.85rem; }
li.twin { border-color: var(--ring); background: var(--selected); }
li small { color: var(--muted-foreground); font-size: 0.7rem; }
li b { font: 700 1.5rem/1.3 var(--font-digits); }
