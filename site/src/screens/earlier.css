p { margin: 0 0 0.4rem; font-weight: 600; }

/* A long list scrolls, so that Find matches stays within reach. */
.slips { max-height: 28rem; overflow-y: auto; }

.left-out {
  padding: 0.6rem 0.8rem;
  border-inline-start: 3px solid var(--tip);
  border-radius: 4px;
  background: var(--paper);
}
