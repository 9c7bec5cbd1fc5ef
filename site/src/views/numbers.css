/* Only this line tells 0.333… from 0.3. It's a border, since a test can't measure an overline. */
.cycle { border-top: max(1px, 0.08em) solid; }
.bracket { font-size: 0; }

.hint {
  color: var(--muted-foreground);
  font: 400 0.8rem var(--font-sans);
  white-space: nowrap;
}

.bits { font-family: var(--font-digits); word-break: break-all; }
.bits span { color: var(--tone); }
