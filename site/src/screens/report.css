.line { display: block; overflow-wrap: anywhere; }
.stats > div { padding-top: 0; border-top: 0; }
.stack { --gap: 0.75rem; }
