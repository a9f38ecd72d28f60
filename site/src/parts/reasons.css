.reasons { --gap: 0.3rem; flex-wrap: wrap; }
