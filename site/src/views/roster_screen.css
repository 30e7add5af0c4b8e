.roster { display: grid; grid-template-columns: minmax(0, 1fr); align-items: start; gap: 1rem 1.5rem; }

@media (min-width: 64rem) {
  .roster { grid-template-columns: minmax(0, 1fr) clamp(25rem, 35%, 31rem); grid-template-rows: auto 1fr; }
  .roster :global(#night) { grid-row: span 2; }
}

.summary, .absences { display: flex; flex-wrap: wrap; align-items: baseline; gap: 0.2rem 0.75rem; }
.summary { margin-bottom: 0.9rem; }
.absences { width: 100%; }
.absences p { font-weight: 600; }
