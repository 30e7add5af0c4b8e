.plan { width: 52rem; }
h2 { outline: none; }
.steps { min-width: 14rem; }

/* On a phone, each part of a night's card has a line to itself. */
.plan :global(td) { flex-basis: 100%; }
