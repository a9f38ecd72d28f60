.line { display: block; overflow-wrap: anywhere; }
.stats > div { padding-top: 0; border-top: 0; }
.stack { --gap: 0.75rem; }

.stack :global(tbody [aria-expanded] svg) { opacity: 1; visibility: visible; }

/* On a phone each cell is a labeled line, and a blank tip needs none. */
@media (max-width: 36rem) {
  .stack :global(td:has(.amount:empty, .subtotal:empty)) { display: none; }
}

/* The columns' widths are for a wide window, and would run off a narrower one or the paper. */
@media print, (max-width: 74rem) {
  .stack :global(table) { width: 100% !important; min-width: 0 !important; table-layout: auto; }
  .stack :global(:is(col, th)) { width: auto !important; min-width: 0 !important; }
}

@media (40rem < width < 56rem) {
  .stack :global(:is(td, th)) { min-width: 0; font-size: 0.8rem; }
}

@media print {
  .panel.stack, .panel.stats { padding: 0; border: 0; }
  .stats { grid-template-columns: none; grid-auto-flow: column; grid-auto-columns: 1fr; column-gap: 0.5rem; }
  .stats dt + dd { font-size: 1.35rem; }
  .stack :global(td) { font-size: 0.75rem; }
}
