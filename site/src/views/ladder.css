.callers, .ladder { margin: 0; padding: 0; list-style: none; font-size: 0.8rem; line-height: 1.3; }
li { margin: 0; }

/* The span pushes a label along to its bar, and gives way if the label would run off the end. */
.callers li { position: relative; display: flex; padding-bottom: 7px; }
.callers p { flex: none; max-width: 100%; overflow-wrap: anywhere; }
.callers small { white-space: nowrap; }
.callers i { position: absolute; bottom: 2px; height: 5px; min-width: 1px; background: var(--primary); }

.ladder { display: grid; gap: 0.5rem; }
.ladder li { --tone: var(--success); display: grid; grid-template-columns: auto minmax(5.5rem, 1fr) max-content; gap: 0.15rem 0.5rem; }
.ladder .flagged { --tone: var(--destructive); }
.system { display: flex; align-items: center; align-self: start; gap: 0.25rem; max-width: 10rem; overflow-wrap: anywhere; }
.system :global(svg), .verdict { color: var(--tone); }
.flagged .verdict { font-weight: 600; }
.reach { color: var(--muted-foreground); }

.track { position: relative; grid-column: 1 / -1; height: 12px; background: var(--secondary); }
.track i { position: absolute; transition: width 0.3s; }
.allowed { height: 12px; border-inline-end: 2px solid var(--success-mark); background: color-mix(in srgb, var(--success-mark) 25%, var(--card)); }
.allowed.beyond { border: none; }
.waited { border-top: 2px solid var(--tone, currentColor); }
.track .waited { top: 5px; }
.waited::after { content: ""; position: absolute; top: -7px; inset-inline-end: -7px; width: 12px; height: 12px; border-radius: 50%; background: var(--tone, currentColor); }
[data-verdict="no_expert"] .waited { border-top-style: dashed; }
[data-verdict="no_expert"] .waited::after { content: none; }

.legend { margin: 0; }
.legend i { position: relative; width: 1.2rem; }
.legend .waited { margin-inline-end: 7px; }

@media (prefers-reduced-motion) {
  .track i { transition: none; }
}
