.line { display: block; overflow-wrap: anywhere; }
.stats > div { padding-top: 0; border-top: 0; }
.stack { --gap: 0.75rem; }

/* The columns' widths are for a screen, and would run off the paper. */
@media print {
  .stack :global(table) { width: 100% !important; min-width: 0 !important; table-layout: auto; }
  .stack :global(:is(col, th)) { width: auto !important; min-width: 0 !important; }
}
