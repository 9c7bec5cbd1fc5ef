section { --gap: 0.6rem; }
input { height: 2.75rem; font: 500 1.35rem var(--font-digits); }
.segmented { display: flex; width: 100%; margin-top: 0.3rem; }
.segmented button { flex: 1; height: 2.3rem; font-size: 1.35rem; }
.advice { margin: 0; color: var(--destructive); font-size: 0.875rem; }
