ul.panel { padding: 0; list-style: none; overflow: clip; outline: none; }

.proposal {
  display: grid;
  grid-template-columns: minmax(0, 1fr) 12.5rem auto;
  align-items: start;
  gap: 0.75rem 1.5rem;
  margin: 0;
  padding: 1rem;
  box-shadow: 0 1px var(--border);
  content-visibility: auto;
  contain-intrinsic-height: auto 6rem;
}

.pair {
  display: grid;
  grid-template-columns: minmax(0, 5fr) 0.5rem minmax(0, 4fr);
  align-items: start;
}

.why { grid-column: 1 / -1; margin-top: 0.5rem; }
.doubt { margin: 0.4rem 0 0; color: var(--tip); font-size: 0.9rem; }
.verdict { display: grid; gap: 0.25rem; }

.clip {
  z-index: 1;
  display: grid;
  place-content: center;
  width: 0.5rem;
  height: 0.5rem;
  color: var(--primary-text);
}

.clip :global(svg) { width: 1.5rem; height: 1.5rem; max-width: none; }

@media (max-width: 60rem) {
  .proposal { grid-template-columns: minmax(0, 1fr) auto; }
  .pair { grid-column: 1 / -1; }
}

@media (max-width: 36rem) {
  .pair { grid-template-columns: minmax(0, 1fr); }
  .clip { justify-self: center; }
}
