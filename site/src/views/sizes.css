small { display: block; font-size: 0.8rem; font-weight: 400; white-space: nowrap; }

/* On one line, a name such as "Underflow to zero at step 147" would leave four columns no room. */
.badge { height: auto; white-space: normal; }
