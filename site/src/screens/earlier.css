p { margin: 0 0 0.4rem; font-weight: 600; }

/* A long list scrolls, so that Find matches stays within reach. */
.slips { max-height: 28rem; overflow-y: auto; }
