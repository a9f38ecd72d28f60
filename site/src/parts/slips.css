.slip {
  display: grid;
  grid-template-columns: minmax(0, 1fr) fit-content(45%);
  gap: 0.05rem 0.75rem;
  padding: 0.55rem 0.8rem;
  color: var(--foreground);
  font-weight: 400;
  text-align: start;
  white-space: normal;
}

.slip small { color: var(--muted-foreground); }
.slip strong, .who { text-align: end; }
.merchant, .who { overflow-wrap: anywhere; }

.charge {
  border-inline-start: 3px solid var(--statement-edge);
  border-radius: 3px;
  background: var(--statement);
}

/* The mask tears the bottom edge into teeth. */
.receipt {
  padding-bottom: calc(0.55rem + 4px);
  border-radius: 3px 3px 0 0;
  background: var(--paper);
  mask: conic-gradient(from -45deg at bottom, #0000, #000 1deg 89deg, #0000 90deg) 50% / 10px 100%;
}

.receipt .merchant { font-weight: 600; }
.slip .months { grid-column: 1 / -1; justify-self: start; height: auto; white-space: normal; }
.pile { display: grid; gap: 3px; }

.sum { display: block; margin: 0; font-size: 0.85rem; }
.sum div { display: flex; justify-content: space-between; gap: 1rem; }
.sum dt, .sum dd { margin: 0; color: inherit; font: inherit; }
.sum .charged { margin-top: 2px; border-top: 1px solid var(--muted-foreground); font-weight: 600; }

/* On a phone the two lists of leftovers stay side by side, so each slip is narrow. */
@container (max-width: 16rem) {
  .slip { grid-template-columns: minmax(0, 1fr); padding-inline: 0.55rem; }
  .slip strong, .who { text-align: start; }
}
