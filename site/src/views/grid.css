.calls-grid { padding: 0.8rem 1rem; border: 1px solid var(--border); border-radius: 12px; background: var(--card); }
h3 { margin-bottom: 0.3rem; font-size: 0.9rem; }

.calls-grid :global(table) { width: 100%; min-width: 42rem; table-layout: fixed; }
.calls-grid :global(th), .calls-grid :global(td) { height: auto; padding: 1px; border: none; background: var(--card); box-shadow: none; font-size: 0.7rem; text-align: center; }
.calls-grid :global(tr > :first-child) { width: 7rem; font-size: 0.8rem; line-height: 1.15; text-align: start; white-space: normal; overflow-wrap: anywhere; }

.square {
  --depth: 12%;
  display: grid;
  place-content: center;
  width: 100%;
  height: 1.4rem;
  min-height: 0;
  border-radius: 3px;
  background: color-mix(in srgb, var(--success-mark) var(--depth), var(--card));
  font-size: 0.72rem;
  font-style: normal;
}
.square[data-calls="1"] { --depth: 26%; }
.square[data-calls="2"] { --depth: 42%; }
.square[data-verdict="late"] { background: var(--destructive-fill); color: var(--destructive-foreground); font-weight: 700; }
.square[data-verdict="no_expert"] { background: #7d1420; color: white; font-weight: 700; }
.square.faint { opacity: 0.4; }
.square.chosen, button.square:hover { box-shadow: inset 0 0 0 2px var(--ring); }
.legend .square { --depth: 26%; width: 0.9rem; height: 0.9rem; }
