.knows { display: grid; gap: 0.35rem; }
.leave { display: grid; grid-template-columns: minmax(0, 1fr) minmax(0, 1fr) auto; align-items: end; gap: 0.5rem; }
.leave small { grid-column: 1 / -1; }
