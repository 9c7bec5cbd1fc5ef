.cycle { text-decoration: overline; }
.bracket { font-size: 0; }

.hint {
  color: var(--muted-foreground);
  font: 400 0.8rem var(--font-sans);
  white-space: nowrap;
}

.bits { font-family: var(--font-digits); word-break: break-all; }
.bits span { color: var(--tone); }
