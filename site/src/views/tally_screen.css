.strip { display: flex; gap: 1px; }
i { display: grid; place-content: center; width: 0.95rem; height: 1.5rem; border-radius: 3px; background: var(--muted); font-size: 0.6rem; font-style: normal; }
[data-place="first"] { background: var(--primary); color: var(--primary-foreground); }
[data-place="second"] { background: color-mix(in srgb, var(--primary) 45%, var(--card)); }
[data-place="third"] { background: color-mix(in srgb, var(--primary) 18%, var(--card)); }
.legend i { height: 0.95rem; }
