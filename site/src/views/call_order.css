.picker { display: flex; flex: 1; align-items: center; gap: 0.6rem; width: 100%; min-width: 0; height: auto; padding-inline-start: 0.25rem; border: none; box-shadow: none; }
.picker:hover { background-color: var(--secondary); }
.ordinal { width: 1.6rem; color: var(--muted-foreground); font-size: 0.8rem; }
.who { display: flex; flex: 1; flex-wrap: wrap; align-items: center; gap: 0 0.4rem; min-width: 0; }
.who b { font-weight: 600; text-align: start; white-space: normal; overflow-wrap: anywhere; }
.forecast { justify-content: center; min-width: 3.6rem; }
small { white-space: nowrap; }
.find-cover { flex: none; }
