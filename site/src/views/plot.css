.plot { --axis: 9.25rem; position: relative; height: 12.9rem; container-type: inline-size; break-inside: avoid; }
.plot > *, .pin span, .arrow span, .arrow::after, .pin::after { position: absolute; }

/* The ticks and arrows are backgrounds, which a high-contrast mode or a printer would leave out. */
.plot { forced-color-adjust: none; print-color-adjust: exact; background: var(--card); color: var(--foreground); }

.catchment { top: calc(var(--axis) - 0.7rem); height: 1.4rem; background: color-mix(in srgb, var(--ring) 22%, transparent); }
.axis { top: calc(var(--axis) - 1px); border-top: 2px solid var(--muted-foreground); }
.tick { top: calc(var(--axis) - 0.7rem); width: 2px; height: 1.4rem; translate: -50%; background: var(--foreground); }

/* Ticks that are too close to tell apart are drawn as a band. */
.axis.crowded::after {
  content: "";
  position: absolute;
  inset: -0.5rem 0 -0.4rem;
  background: color-mix(in srgb, var(--foreground) 22%, transparent);
}

/* The gap doubles where the scale goes up, so these have the scale's color. */
.gap-mark { top: calc(var(--axis) - 0.7rem); width: 2px; height: 1.4rem; translate: -50%; background: var(--tone); }

.tick-label { top: calc(var(--axis) + 0.85rem); display: grid; justify-items: center; translate: -50%; }
.tick-label b { width: 1.4rem; border-radius: 50%; font-size: 0.8rem; line-height: 1.4rem; text-align: center; }
.tick-label span { font: 0.75rem/1.7 var(--font-digits); }
.tick-label.chosen b { background: var(--primary); color: var(--primary-foreground); }

@container (width < 46rem) {
  .tick-label span { display: none; }
}

/* The pins step down from the true answer to the stored one, so their labels never meet. */
.pin { top: var(--top); height: calc(var(--axis) - var(--top)); margin-left: -1px; border-left: 2px solid; }
.pin.true { --top: 0rem; }
.pin.true span { top: 0; }
.pin.unrounded { --top: 2.5rem; color: var(--muted-foreground); }
.pin.stored { --top: 5.65rem; color: var(--primary-text); }
.pin::after { content: ""; bottom: -5px; left: -6px; border: 5px solid; border-radius: 50%; }
.pin.away { border-left-style: dotted; }
.pin.away::after { content: none; }

.pin span {
  top: 0.65rem;
  left: -1px;
  z-index: 1;
  padding: 0 0.5rem;
  border: 1.5px solid;
  border-radius: 0.35rem;
  background: var(--card);
  font-size: 0.8rem;
  font-weight: 600;
  line-height: 1.25rem;
  white-space: nowrap;
}

.arrow { height: 4px; margin-top: -2px; background: var(--tone); color: var(--tone); }
.arrow.input-error { top: 2.5rem; }
.arrow.operation-error { top: 5.65rem; }

.arrow::after {
  content: "";
  top: -5px;
  right: -2px;
  width: 12px;
  height: 14px;
  background: var(--tone);
  clip-path: polygon(0 0, 100% 50%, 0 100%);
}

.arrow.leftward::after { left: -2px; scale: -1; }
.arrow.headless::after { content: none; }

/* On the smallest phones a label shrinks with the line, so that it needs no more of it. */
.arrow span {
  top: calc(2px - 0.5rem);
  padding: 0 0.2rem;
  background: var(--card);
  font-size: min(0.8rem, 4.3cqw);
  font-weight: 600;
  line-height: 1rem;
  white-space: nowrap;
}

/* If a wide font makes it too long all the same, it slides back to stay in the figure's padding. */
.arrow .after { left: calc(100% + 0.3rem); translate: min(0px, var(--room-after) + 0.5rem - 100%); }
.arrow .before { right: calc(100% + 0.3rem); translate: max(0px, 100% - var(--room-before) - 0.5rem); }
.arrow .over { top: -1.1rem; left: 50%; translate: -50%; }

@media (prefers-reduced-motion: no-preference) {
  .plot > * { transition: left 0.25s, width 0.25s; }
}
