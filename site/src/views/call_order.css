.picker { display: flex; flex: 1; align-items: center; gap: 0.6rem; width: 100%; min-width: 0; padding-inline-start: 0.25rem; border: none; box-shadow: none; }
.picker:hover { background-color: var(--secondary); }
.ordinal { width: 1.6rem; color: var(--muted-foreground); font-size: 0.8rem; }
.who { display: flex; flex: 1; align-items: center; gap: 0.4rem; min-width: 0; }
.who b { overflow: hidden; font-weight: 600; text-overflow: ellipsis; white-space: nowrap; }
.forecast { justify-content: center; min-width: 3.6rem; }
small { white-space: nowrap; }
