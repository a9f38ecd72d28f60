.box { --gap: 0.6rem; align-content: start; }
select { width: auto; }
.found { min-height: 2rem; white-space: normal; }
.taken { overflow-wrap: anywhere; }

textarea {
  field-sizing: fixed;
  height: 15rem;
  max-height: none;
  font: 0.82rem/1.6 var(--font-statement);
  white-space: pre;
  text-overflow: clip;
}

.problems {
  padding: 0.6rem 0.8rem;
  border-inline-start: 3px solid var(--tip);
  border-radius: 4px;
  background: var(--paper);
  overflow-wrap: anywhere;
}

.problems ul { margin: 0.25rem 0 0; padding-inline-start: 1.1rem; }
