small { display: block; font-size: 0.8rem; font-weight: 400; white-space: nowrap; }

/* On one line, a name such as "Underflow to zero at step 147" would leave four columns no room. */
.badge { height: auto; white-space: normal; }

#sizes :global(:is(.short, .printed)) { white-space: nowrap; }

/* Just as the controls move beside it, the table has barely room for three numbers that can't wrap. */
@media screen and (60rem < width <= 68rem) {
  #sizes :global(:is(td, th)) { padding-inline: 0; font-size: 0.8rem; }
  #sizes :global(:is(td, th):not(:first-child)) { padding-inline-start: 0.65rem; }
}

/* A small phone has no room for a card's label beside what's printed, so the labels go above. */
@media (width <= 25rem) {
  #sizes :global(td) { padding-inline: 0; }
  #sizes :global(td::before) { float: none; margin-inline: 0; }
}
