@import "stet/look";

@palette { color: #4048b8 }

:root {
  --night: #171a3d;
  --moon: #ffd479;
  --flag-border: color-mix(in srgb, var(--destructive) 35%, transparent);
}

@media screen {
  :root, body { background: var(--sidebar); }
}

/* A name can be any length, with or without spaces, and mustn't push a button out of reach. */
body { overflow-wrap: anywhere; }
[role="option"] { white-space: normal; }
.listing-name { width: max-content; max-width: min(18rem, 45vw); white-space: normal; }
.listing th > span { display: block; width: max-content; max-width: 8rem; white-space: normal; }

h1, h2, h3, p { margin: 0; }
main { max-width: 96rem; margin: 0 auto; padding: 1rem 1.5rem 4rem; }

.top-bar { display: flex; flex-wrap: wrap; align-items: center; gap: 0.25rem 2rem; padding: 0.6rem 1.5rem; background: var(--night); }
.top-bar h1 { display: flex; align-items: center; gap: 0.5rem; font-size: 1rem; }
.top-bar h1 svg { color: var(--moon); }
.top-bar [role="tablist"] { border: none; box-shadow: none; }
.top-bar [role="tab"][aria-selected="true"] { color: var(--moon); }

.notice { display: flex; flex-wrap: wrap; align-items: baseline; gap: 0 1rem; padding: 0.4rem 1.5rem; border-radius: 0; font-size: 0.85rem; }
.notice.example { background: var(--warning-soft); }

.screen-heading { display: flex; flex-wrap: wrap; align-items: center; gap: 0.25rem; margin-bottom: 0.75rem; }
.screen-heading h2 { font-size: 1.5rem; }
.screen-heading .month { min-width: 12rem; }
.screen-heading .end { margin-inline-start: auto; }
.lede { margin-bottom: 1rem; color: var(--muted-foreground); }

.listing { margin-inline: 0; padding: 0.25rem 1rem; border: 1px solid var(--border); border-radius: 12px; background: var(--background); }
.row-buttons { display: flex; justify-content: end; }
.row-buttons button { margin-inline: 0; }
.fields { display: grid; grid-template-columns: repeat(auto-fit, minmax(7rem, 1fr)); align-items: start; gap: 0.75rem; }
.night-hours { margin-top: 2rem; }

.legend { display: flex; flex-wrap: wrap; gap: 0.25rem 1rem; margin-top: 0.5rem; color: var(--muted-foreground); font-size: 0.75rem; }
.legend > span { display: inline-flex; align-items: center; gap: 0.35rem; }

/* A list of exchanges or of stand-ins. */
.choices { display: grid; gap: 0.4rem; margin: 0; padding: 0; list-style: none; }
.choices li { display: flex; align-items: center; gap: 0.5rem; margin: 0; padding: 0.45rem 0.7rem; border: 1px solid var(--border); border-radius: 8px; }
.choices .terms { flex: 1; }
.choices p { font-size: 0.8rem; line-height: 1.4; }

.mark { display: inline-flex; }
.mark.month-end { color: var(--primary-text); }
.mark.holiday, .mark.long-run { color: var(--warning); }

@media (max-width: 40rem) {
  main, .top-bar, .notice { padding-inline: 0.6rem; }
  .top-bar { column-gap: 0; padding-bottom: 0; }
  .top-bar .row { gap: 0; }
  .top-bar [role="tablist"] { order: 1; width: 100%; }
}

@page { size: A4; margin: 12mm; }

@media print {
  .top-bar, .notice, .sheets .screen-heading, .screen-heading button { display: none; }
  main { padding: 0; }
  tr { break-inside: avoid; }
}
