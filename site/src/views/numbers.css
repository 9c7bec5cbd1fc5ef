.cycle { text-decoration: overline; }
.bracket { font-size: 0; }

.hint {
  color: var(--muted-foreground);
  font: 400 0.875rem var(--font-sans);
  white-space: nowrap;
}
