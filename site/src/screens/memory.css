[role="alert"] { margin-block: -0.5rem; font-size: 0.75rem; }
.unseen { visibility: hidden; }
