figure {
  margin: 0;
  padding: 1rem 1rem 0.5rem;
  border: 1px solid var(--border);
  border-radius: 0.75rem;
  background: var(--card);
}

.caption {
  position: relative;
  align-content: center;
  min-height: 3.25rem;
  padding-block: 0.4rem;
  color: var(--muted-foreground);
  font-size: 0.8rem;
}

#tie { margin-top: 0.35rem; color: var(--foreground); }

/* This leaves room for the zoom buttons. They're at the top, so a longer caption can't move them. */
.zoom { position: absolute; top: 0; right: 0; width: 7.5rem; height: 3.25rem; }
#close-up .caption { padding-right: 7.5rem; }

@media (max-width: 40rem) {
  #close-up .caption { padding: 3rem 0 0.4rem; }

  /* This leaves some room for the bits, beside a number that can't wrap. */
  figure :global(:is(td, th):nth-child(2)) { padding-inline: 0; }
}

.chosen { color: var(--primary-text); font-weight: 600; }
figure :global(.short) { white-space: nowrap; }
