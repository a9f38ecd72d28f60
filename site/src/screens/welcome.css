.welcome { display: flex; align-items: center; justify-content: space-between; gap: 3rem; }
.pitch { max-width: 38rem; }
h1 { font-size: clamp(2rem, 4vw, 2.7rem); line-height: 1.1; }
p { margin-block: 0.75rem 1rem; color: var(--muted-foreground); font-size: 1.05rem; }

/* The room is kept when the button goes, so that the lists don't jump as they're typed in. */
.offer { min-height: 2.5rem; }

.picture { position: relative; flex: 0 0 23rem; margin: 0 1rem 0.75rem 0; }
.above, .below { width: 19rem; filter: drop-shadow(0 2px 3px #0003); }
.above { rotate: -2.5deg; }
.below { margin-inline-start: 2rem; rotate: 1.5deg; }
.working.panel { width: 13rem; margin: 0.6rem 0 0 auto; padding: 0.5rem 0.8rem; }

.clip { position: absolute; top: 2.2rem; left: 10rem; z-index: 1; color: var(--primary-text); }
.clip :global(svg) { width: 2.6rem; height: 2.6rem; rotate: -35deg; stroke-width: 1.5; }

@media (max-width: 52rem) {
  .picture { display: none; }
}
