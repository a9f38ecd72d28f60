.credits {
  padding: 0.6rem 0.8rem;
  border-inline-start: 3px solid var(--statement-edge);
  border-radius: 4px;
  background: var(--statement);
}

p { margin: 0; font-weight: 600; }
ul { margin: 0.25rem 0 0; padding: 0; list-style: none; }
.more { margin-top: 0.4rem; }

li {
  display: grid;
  grid-template-columns: minmax(3.2rem, auto) minmax(0, 1fr) auto;
  align-items: baseline;
  gap: 0.6rem;
  margin: 0;
  overflow-wrap: anywhere;
}
