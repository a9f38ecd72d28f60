[tabindex] { outline: none; }
article { display: grid; grid-template-columns: minmax(0, 1fr) minmax(0, 2fr); gap: 1rem 2rem; }
.subject { --gap: 0.75rem; align-content: start; }
.subject button { align-self: start; justify-self: start; }

.options {
  display: grid;
  grid-template-columns: repeat(auto-fill, minmax(min(16rem, 100%), 1fr));
  gap: 0.75rem;
  max-height: 36rem;
  overflow-y: auto;
}

.option {
  display: flex;
  flex-direction: column;
  gap: 0.6rem;
  padding: 0.75rem;
  border: 1px dashed var(--input);
  border-radius: 8px;
}

.option button { margin-top: auto; }

@media (max-width: 56rem) {
  article { grid-template-columns: minmax(0, 1fr); }
}
