.board.panel {
  display: grid;
  grid-template-columns: repeat(2, minmax(0, 1fr));
  gap: 4%;
  padding: 1rem min(1rem, 1vw);
  outline: none;
}

h2 { padding-inline: 0.5rem; }

/* Each side scrolls by itself, so that any charge can be brought level with any receipt. */
.lines {
  container-type: inline-size;
  max-height: max(20rem, 100dvh - 21rem);
  padding: 0.6rem 0.5rem;
  overflow-y: auto;
}

.line {
  position: relative;
  display: block;
  width: 100%;
  margin-bottom: 0.5rem;
  padding: 0;
  border-radius: 4px;
  cursor: grab;
  user-select: none;
}

.line:hover { filter: drop-shadow(0 1px 2px #0004); }
.line.hinted { outline: 2px dashed var(--primary-text); outline-offset: 1px; }
.line[aria-pressed="true"] { box-shadow: 0 0 0 3px var(--primary-text); }
.line:focus-visible { outline: 2px solid var(--foreground); outline-offset: 3px; }

.hint {
  position: absolute;
  top: -0.6rem;
  left: 50%;
  translate: -50%;
  padding: 0 0.5rem;
  border-radius: 1rem;
  background: var(--primary);
  color: var(--primary-foreground);
  font-size: 0.72rem;
  white-space: nowrap;
}

.line.held { opacity: 0.35; }
.line.target { outline: 3px solid var(--primary-text); outline-offset: 1px; }

/* The slip hangs below the pointer, so that the card under it can still be read. */
.dragged {
  position: fixed;
  z-index: 10;
  width: min(18rem, 60vw);
  translate: -50% 1rem;
  rotate: -3deg;
  filter: drop-shadow(0 6px 8px #0005);
  pointer-events: none;
}
