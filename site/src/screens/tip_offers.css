.offers { grid-column: 2 / -1; display: grid; gap: 0.35rem; margin-bottom: 0.35rem; }
.offer { display: flex; flex-wrap: wrap; align-items: center; justify-content: end; gap: 0.25rem 0.5rem; }
.offer :global(.slip) { flex: 1 1 13rem; }
.more { justify-self: start; }

/* A phone has no room to indent a receipt under its charge. */
@media (max-width: 30rem) {
  .offers { grid-column: 1 / -1; }
}
