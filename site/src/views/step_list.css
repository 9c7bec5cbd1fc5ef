b { padding: 0.1rem 0.3rem; border-radius: 0.3rem; font-weight: 500; white-space: nowrap; }

/* An outline still picks it out in high contrast, and on paper. */
b[aria-current] { outline: 2px solid; outline-offset: -2px; color: var(--primary-text); font-weight: 700; }

/* Fixed columns stay where they are as the steps go by, and leave a phone's width to the digits. */
#step-list :global(table) { table-layout: fixed; }
#step-list :global(:is(td, th)) { padding-inline: 0 0.5rem; white-space: normal; vertical-align: baseline; }
#step-list :global(thead th:first-child) { width: 3.4rem; }
#step-list :global(.hint) { white-space: normal; }
