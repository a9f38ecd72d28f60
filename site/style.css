@import "stet/look";

@palette { color: #17664f; gray: warm }

:root {
  --font-heading: "Iowan Old Style", Charter, Georgia, "Liberation Serif", serif;
  --font-statement: ui-monospace, Menlo, Consolas, "Liberation Mono", monospace;

  /* Charges are cool and square, like a bank's printout. Receipts are warm paper. */
  --desk: light-dark(#f5f2ea, #161512);
  --background: light-dark(#fff, #211f1b);
  --statement: light-dark(#eaf0f6, #222d38);
  --statement-edge: light-dark(#52739a, #7fa3cc);
  --paper: light-dark(#fcf2d4, #3b3422);
  --tip: light-dark(#9a4a00, #f3b266);
  --exchange: light-dark(#6742b0, #c0a8f5);
}

@media screen {
  html, body { background: var(--desk); }
}

h1 { font-size: 1.9rem; letter-spacing: -0.01em; }
h2 { font: 700 1.3rem var(--font-heading); }

.panel {
  padding: 1rem;
  border: 1px solid var(--border);
  border-radius: 12px;
  background: var(--background);
}

.figure { font-variant-numeric: tabular-nums; white-space: nowrap; }
.printed { font-family: var(--font-statement); font-size: 0.92em; }
.tip { color: var(--tip); }
.exchange { color: var(--exchange); }

/* Toasts keep clear of the rows' buttons, which are on the right, and of the tray. */
.toasts { --toasts-inset: auto auto 1rem 1rem; }
.toasts.above-tray { --toasts-inset: 4.5rem auto auto 1rem; }

@media print {
  .no-print, .toasts { display: none !important; }
}
