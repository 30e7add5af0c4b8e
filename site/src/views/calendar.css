.calendar { display: grid; grid-template-columns: repeat(7, minmax(0, 1fr)); gap: 5px; }
.weekday { padding: 0 0.5rem; color: var(--muted-foreground); font-size: 0.75rem; font-weight: 600; }

.day {
  display: flex;
  flex-direction: column;
  align-items: stretch;
  justify-content: start;
  gap: 0;
  min-height: 6.5rem;
  padding: 0.3rem 0.5rem;
  border: 1px solid var(--border);
  border-radius: 8px;
  background: var(--card);
  font-size: 0.8rem;
  line-height: 1.3;
  text-align: start;
}
.day:hover { border-color: var(--ring); }
.day.flagged { border-color: var(--flag-border); background: var(--destructive-soft); }
.day.unstaffed { border-style: dashed; background: none; }
.day.over { border-color: transparent; background: var(--secondary); color: var(--muted-foreground); }
.day[aria-pressed="true"] { border-color: var(--ring); box-shadow: 0 0 0 2px var(--ring); }

.top { display: flex; flex-wrap: wrap; align-items: center; gap: 0.2rem; margin-bottom: 0.2rem; }
.top b { margin-inline-end: auto; font-size: 0.9rem; }
[aria-current] b { padding: 0 0.45rem; border-radius: 1rem; background: var(--primary); color: var(--primary-foreground); }

.name, .flags span { overflow: hidden; text-overflow: ellipsis; white-space: nowrap; }
.shadowing { font-style: italic; text-decoration: underline dotted; }
.away { text-decoration: line-through; }
.flags { display: flex; align-items: center; gap: 0.25rem; margin-top: auto; color: var(--destructive); font-size: 0.92em; font-weight: 600; }
.over .flags { color: inherit; }
.count { display: none; }

@media (max-width: 40rem) {
  .calendar { gap: 2px; }
  .day { min-height: 5.4rem; padding: 0.2rem; font-size: 0.66rem; }
  .count { display: inline; }
  .which { width: 0; }
}
