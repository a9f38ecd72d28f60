.tray.panel {
  position: sticky;
  bottom: 0.75rem;
  z-index: 2;
  display: flex;
  flex-flow: row wrap;
  align-items: center;
  justify-content: end;
  gap: 0.75rem 1.25rem;
  max-width: none;
  border: 2px solid var(--primary-text);
  box-shadow: 0 8px 30px #0003;
}

.summary { flex: 1 1 16rem; overflow-wrap: anywhere; }
.working { min-width: 13rem; }
label { width: 6.5rem; }
