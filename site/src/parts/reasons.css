.reasons { --gap: 0.3rem; }
