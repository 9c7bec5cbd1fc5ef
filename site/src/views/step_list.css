b { padding: 0.1rem 0.4rem; border-radius: 0.3rem; font-weight: 500; white-space: nowrap; }

/* The outline still picks it out in high contrast, and on paper. */
b[aria-current] { outline: 2px solid; color: var(--primary-text); font-weight: 700; }
#step-list :global(tr:has([aria-current])) { --row-background: var(--selected); }
