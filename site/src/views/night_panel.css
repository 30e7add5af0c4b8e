aside { overflow: hidden; border: 1px solid var(--border); border-radius: 12px; background: var(--card); }
header { display: flex; flex-wrap: wrap; align-items: center; gap: 0 0.6rem; padding: 0.7rem 1rem; background: var(--night); }
header h2 { font-size: 1.15rem; }
header p { width: 100%; color: var(--muted-foreground); font-size: 0.8rem; }
section { display: grid; grid-template-columns: minmax(0, 1fr); gap: 0.6rem; padding: 0.8rem 1rem; }
section + section { border-top: 1px solid var(--border); }
h3 { font-size: 0.9rem; }
.kinds { --gap: 0.25rem 1.25rem; }
