figure {
  margin: 0;
  padding: 1rem 1rem 0.5rem;
  border: 1px solid var(--border);
  border-radius: 0.75rem;
  background: var(--card);
}

.caption {
  position: relative;
  align-content: center;
  min-height: 3.25rem;
  color: var(--muted-foreground);
  font-size: 0.8rem;
}

#tie { margin-top: 0.35rem; color: var(--foreground); }

/* This leaves room for the zoom buttons. */
#close-up .caption { padding-right: 7.5rem; }

@media (max-width: 40rem) {
  #close-up .caption { padding: 0 0 3rem; }
}

.chosen { color: var(--primary-text); font-weight: 600; }
