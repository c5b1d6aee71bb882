form { max-width: none; }

.keep { display: grid; grid-template-columns: minmax(0, 22rem) auto; align-items: end; justify-content: start; gap: 0.5rem; }
.keep button { align-self: end; }
.keep p { grid-column: 1 / -1; overflow-wrap: anywhere; }
