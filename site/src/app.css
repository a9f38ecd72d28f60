.bar {
  display: flex;
  flex-wrap: wrap;
  align-items: center;
  gap: 0 2rem;
  padding: 0 max(1rem, 50% - 35rem);
  border-bottom: 1px solid var(--border);
  background: var(--panel);
}

.name {
  display: flex;
  align-items: center;
  gap: 0.4rem;
  padding-block: 0.6rem;
  color: var(--primary-text);
  font: 700 1.45rem var(--font-heading);
}

.tools { display: flex; margin-inline-start: auto; }
.steps { border: 0; box-shadow: none; }
.steps :global([role="tab"]) { min-height: 3.5rem; }
main { max-width: none; padding-inline: max(1rem, 50% - 35rem); }

@media (max-width: 62rem) {
  .steps { order: 1; width: 100%; overflow-x: auto; }
  .steps :global([role="tab"]) { min-height: 2.75rem; }
}

@media print {
  .bar { display: none; }
}
