header { display: flex; flex-wrap: wrap; align-items: baseline; justify-content: space-between; gap: 0 1rem; padding-bottom: 0.3rem; border-bottom: 3px solid var(--night); }
h3 { font-size: 1.6rem; }
.directions { margin: 0.5rem 0; font-size: 0.85rem; }
small { display: block; color: inherit; font-size: 0.92em; }
.flagged { color: var(--destructive); font-weight: 700; }

/* The limit moves up beside the flag, so that a row with someone to try still takes two lines. */
.limit:has(+ .fallback) { display: inline-block; margin-inline-start: 0.5em; }
.fallback { font-size: 0.92em; white-space: normal; }
.fallback span { display: inline-block; }

.call-sheet :global(th), .call-sheet :global(td) { height: auto; padding: 0.3rem 0.4rem; font-size: 0.82rem; line-height: 1.25; }
.call-sheet :global(tr:has(.flagged)) { --row-background: var(--destructive-soft); }

@media screen {
  .call-sheet { margin-top: 1.25rem; padding: clamp(0.75rem, 3vw, 2rem); background: var(--background); box-shadow: 0 1px 8px #0002; }
}

/* These sizes fit 32 nights on one sheet of A4. */
@media print {
  .call-sheet + .call-sheet { break-before: page; }
  .call-sheet :global(th), .call-sheet :global(td) { padding: 1pt 3pt; font-size: 8pt; line-height: 1.15; white-space: normal; }
  h3 { font-size: 15pt; }
  .directions { font-size: 8pt; }

  /* A long word breaks within its column, and each column keeps room for an ordinary phone. */
  .call-sheet :global(tr > :first-child) { overflow-wrap: normal; }
  .call-sheet :global(th:not(:first-child)) { min-width: 7rem; }

  /* If a name to try is too long, it wraps, and not the dates and phones on all the other rows. */
  .date { white-space: nowrap; }
  .call-sheet:has(.fallback) .contact { width: max-content; max-width: 10rem; }
}
