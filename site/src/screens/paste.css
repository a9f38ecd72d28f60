.columns { --column-width: 22rem; --gap: 1rem; align-items: stretch; }
.inline { display: flex; align-items: center; gap: 0.6rem; }
select { width: auto; }
.row > p { align-self: center; }
