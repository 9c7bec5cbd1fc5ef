@import "stet/look";

@palette { color: #2456c9; gray: warm }

:root {
  --font-size: 16px;
  --font-heading: "Iowan Old Style", Charter, Georgia, serif;
  --font-digits: ui-monospace, "SF Mono", Menlo, Consolas, "DejaVu Sans Mono", monospace;
}

/* Each idea has one color, which it keeps all over the page. */
.scale { --tone: light-dark(#0b7560, #5fd4b8); }
.precision { --tone: light-dark(#2456c9, #8fb2ff); }
.input-error { --tone: light-dark(#9c5400, #f5b557); }
.operation-error { --tone: light-dark(#9327ad, #e2a0f5); }

/* A number is never cut short, so a long one has to wrap. */
.exact, .printed, .rounded { font-family: var(--font-digits); overflow-wrap: anywhere; }

button[aria-pressed="true"] { background: var(--primary); color: var(--primary-foreground); }

.results > section { display: grid; grid-template-columns: minmax(0, 1fr); gap: 0.9rem; }
.results > section + section { padding-top: 1.5rem; border-top: 1px solid var(--border); }
.results :is(h2, h3, p) { margin: 0; }
.results h2 { font: 700 1.6rem var(--font-heading); }

/* A data table keeps each cell on one line, which would hide most of a long number. */
.figures table { width: 100%; min-width: 0; }
.figures :is(td, th) { height: auto; padding-block: 0.3rem; font-size: 0.85rem; background: none; }
.figures td { white-space: normal; }
.figures .exact { word-break: break-all; }

/* When a page break moves something down inside a grid, Chromium can leave what follows where it
   was, and print one over the other. So on paper, a grid is either kept on one page or, if it can
   be taller than that, laid out as plain blocks. */
@media print {
  .results > section { display: block; }
  .results > section > :not(:first-child) { margin-top: 0.9rem; }

  /* A grid of names and values can be that tall, since a value can have thousands of digits. So
     each name floats beside its value, in the --name-width that the view's own sheet gives it. */
  .named-values { display: block; break-inside: avoid; }
  .named-values > dt { float: left; clear: left; width: var(--name-width); }
  .named-values > dd { margin-left: var(--name-width); }
}
