.people {
  display: grid;
  grid-template-columns: repeat(auto-fit, minmax(min(28rem, 100%), 1fr));
  gap: 1rem;
}

.panel { break-inside: avoid; }
.heading { display: flex; flex-wrap: wrap; align-items: center; gap: 0.75rem; }
h2, .owed { margin: 0; }
.grow { flex: 1 1 9rem; }
ul { margin: 0.75rem 0 0; padding: 0; list-style: none; }
ul:empty { display: none; }

li {
  display: grid;
  grid-template-columns: 3.2rem minmax(0, 1fr) auto 4rem;
  align-items: center;
  gap: 0.5rem;
  min-height: 2.5rem;
  margin: 0;
  padding-block: 0.25rem;
  border-top: 1px solid var(--border);
  overflow-wrap: anywhere;
}

.action { justify-self: end; }

/* A carried charge's mark and reason have a row of their own, since a phone has no room beside it. */
.about {
  grid-column: 2 / -1;
  display: flex;
  flex-wrap: wrap;
  align-items: center;
  gap: 0.15rem 0.5rem;
  margin-block: -0.5rem 0.25rem;
}
