.bar {
  display: flex;
  flex-wrap: wrap;
  align-items: center;
  gap: 0 min(1.75rem, 2vw);
  padding: 0 max(1rem, 50% - 35rem);
  border-bottom: 1px solid var(--border);
  background: var(--background);
}

.name {
  display: flex;
  align-items: center;
  gap: 0.4rem;
  padding-block: 0.6rem;
  color: var(--primary-text);
  font: 700 1.45rem var(--font-heading);
}

.progress { gap: 2px; margin-inline-end: 0.5rem; font-size: 0.75rem; white-space: nowrap; }
progress { width: 0; min-width: 100%; height: 5px; }

.tools { display: flex; align-items: center; margin-inline-start: auto; }
.steps { border: 0; box-shadow: none; }
.steps :global([role="tab"]) { min-height: 3.5rem; }
main { max-width: none; padding-inline: max(1rem, 50% - 35rem); }

@media (max-width: 72rem) {
  .steps { order: 1; width: 100%; overflow-x: auto; }
  .steps :global([role="tab"]) { min-height: 2.75rem; }
}

@media print {
  .bar { display: none; }
}
