nav { display: flex; gap: 0.4rem; align-items: center; margin-top: 0.8rem; padding-block: 0.25rem; overflow-x: auto; font-size: 0.875rem; }
span { margin-right: 0.2rem; color: var(--muted-foreground); }

a {
  padding: 0.25rem 0.75rem;
  border: 1px solid var(--border);
  border-radius: 1rem;
  background: var(--card);
  text-decoration: none;
  white-space: nowrap;
}

a:hover { background: var(--selected); }
